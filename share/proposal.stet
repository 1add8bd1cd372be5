// A correction as its designer types it.
import ./details { Paragraph }
import ./grading { Mistake }
import ./guide { Wording }
import ./notation

pub data Proposal { sizes: List<Int>, text: Paragraph, stitches: Paragraph, reason: Paragraph = "" }

// The new wording for each of a pattern's sizes, or none for one that isn't ticked. She may give
// numbers for all the pattern's sizes, or for just those that she has ticked.
pub fn Proposal.wordings(self, size_count: Size) -> List<Wording?> {
  claim if succeeds { result.size == size_count }
  claim if succeeds {
    every size, wording in result { (wording is not none) == @sizes.has(size) }
  }

  sizes = List.filled_by(size_count, size => size)
  ticked = sizes.filter(size => @sizes.has(size))
  if ticked.is_empty() { fail Mistake { message: "Tick at least one size." } }

  read = notation.read_wordings(@text, @stitches, size_count) catch mistake {
    notation.read_wordings(@text, @stitches, ticked.size) catch _ { fail mistake }
  }

  numbered = if read.size == size_count { sizes } else { ticked }
  sizes.map(size => {
    if @sizes.has(size) { some(read[numbered.count(other => other < size)]) } else { none }
  })
}
