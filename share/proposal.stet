// A correction as its designer types it, and whether it may be posted.
import ./details { max_characters, Paragraph }
import ./grading { Mistake }
import ./guide { Place, Wording }
import ./notation
import ./sheet { Correction, max_sizes, Sheet }
import ./totals

// An instruction with every size's numbers in it, which may be as long as it could be in a draft.
pub type GradedText = Text
  where it.char_count() <= max_characters, "Keep this to 60,000 characters."

// The sizes that a field's numbers are for, in order. If it's empty, they're for all the pattern's
// sizes, or else for just those that are ticked.
pub type Numbering = List<Int> where it.size <= max_sizes

pub data Proposal {
  sizes: List<Int>,
  text: GradedText,
  stitches: Paragraph,
  reason: Paragraph = "",
  text_for: Numbering = [],
  stitches_for: Numbering = [],
  is_rewording: Bool = false,
}

// Returns the sheet with this correction, or fails with the first Mistake in it. The server saves
// that sheet, and the form shows what would come of it, so put any new check of a correction here.
pub fn Proposal.post_to(self, take sheet: Sheet, place: Place, posted_at: Moment) -> Sheet {
  correction = Correction {
    place,
    wordings: @wordings(sheet.grades.size),
    reason: @reason.trim(),
    posted_at,
    is_rewording: @is_rewording,
  }

  sheet.check_rewording(correction)
  sheet.correct(correction)
  totals.check_limits(sheet)
  sheet
}

// The new wording for each of a pattern's sizes, or none for one that isn't ticked.
pub fn Proposal.wordings(self, size_count: Size) -> List<Wording?> {
  claim if succeeds { result.size == size_count }
  claim if succeeds {
    every size, wording in result { (wording is not none) == @sizes.has(size) }
  }

  sizes = List.filled_by(size_count, size => size)
  ticked = sizes.filter(size => @sizes.has(size))
  if ticked.is_empty() { fail Mistake { message: "Tick at least one size." } }

  typed = notation.read_wordings(
    notation.tidy(@text),
    notation.tidy(@stitches),
    text => for_ticked(text, @text_for, ticked, size_count),
    stitches => for_ticked(stitches, @stitches_for, ticked, size_count),
  )
  sizes.map(size => {
    at = ticked.count(other => other < size)
    if @sizes.has(size) { some(typed[at]) } else { none }
  })
}

// How one field reads in each ticked size.
fn for_ticked(typed: Str, numbering: [Int], ticked: [Int], size_count: Size) -> List<Text> {
  // A size gets the numbers that are for it, whichever others are ticked.
  claim if succeeds and not numbering.is_empty() {
    texts = grading.read(typed, numbering.size)
    result.size == ticked.size and every i, size in ticked {
      any at, owner in numbering { owner == size and result[i] == texts[at] }
    }
  }

  if not numbering.is_empty() {
    texts = grading.read(typed, numbering.size)
    message = "You typed “{typed}” with other sizes ticked. Type it again, with numbers for these."
    return ticked.map(size => texts[numbering.find(size) else fail Mistake { message }])
  }

  for_all = grading.read(typed, size_count) catch mistake {
    return grading.read(typed, ticked.size) catch _ { fail mistake }
  }

  ticked.map(size => for_all[size])
}

// Which sizes she means by the numbers that she has typed over `was`. It's empty if they don't fit.
pub fn numbering_of(typed: Str, was: Str, ticked: [Int], opened: [Int], all: [Int]) -> Numbering {
  // A lone number fits any sizes. Where each has its own, it's taken to be for just those ticked.
  is_their_own = not fits(was, 1) and typed.bytes.any(byte => byte.is_digit())
  choices = if is_their_own { [ticked, opened, all] } else { [all, opened, ticked] }
  choices.first_where(sizes => not sizes.is_empty() and fits(typed, sizes.size)) else []
}

fn fits(field: Str, size_count: Size) -> Bool {
  _ = grading.read(notation.tidy(field), size_count) catch _ { return false }
  true
}
