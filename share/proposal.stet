// A correction as its designer types it.
import ./details { max_characters, Paragraph }
import ./grading { Mistake }
import ./guide { Wording }
import ./notation

// An instruction with every size's numbers in it, which may be as long as it could be in a draft.
pub type GradedText = Text
  where it.char_count() <= max_characters, "Keep this to 60,000 characters."

pub data Proposal {
  sizes: List<Int>,
  text: GradedText,
  stitches: Paragraph,
  reason: Paragraph = "",
}

// The new wording for each of a pattern's sizes, or none for one that isn't ticked. In each
// field, she may give numbers for all the pattern's sizes, or for just those that she has ticked.
pub fn Proposal.wordings(self, size_count: Size) -> List<Wording?> {
  claim if succeeds { result.size == size_count }
  claim if succeeds {
    every size, wording in result { (wording is not none) == @sizes.has(size) }
  }

  sizes = List.filled_by(size_count, size => size)
  ticked = sizes.filter(size => @sizes.has(size))
  if ticked.is_empty() { fail Mistake { message: "Tick at least one size." } }

  texts = for_ticked(@text, ticked, size_count)
  counts = for_ticked(@stitches, ticked, size_count)
  sizes.map(size => {
    at = ticked.count(other => other < size)
    if @sizes.has(size) { some(notation.read_wording(texts[at], counts[at])) } else { none }
  })
}

// How one field reads in each ticked size.
fn for_ticked(field: Str, ticked: [Int], size_count: Size) -> List<Text> {
  typed = notation.tidy(field)
  for_all = grading.read(typed, size_count) catch mistake {
    return grading.read(typed, ticked.size) catch _ { fail mistake }
  }

  ticked.map(size => for_all[size])
}
