// A line's stitch count, as its designer wrote it.
import ./grading

pub type Stitches = Int where 0 <= it <= 9_999

// How many stitches are on the needles after a row, or how many more than before it.
pub type Count = total(Stitches) | change(i32)

pub fn Count.total_after(self, row_before: Int) -> Int {
  match self {
    :total(stitches) => stitches
    :change(gain) => row_before + gain
  }
}

// A printed count has one sign for all its sizes, and a change of zero goes with either.
pub fn fit_one_line(counts: [Count]) -> Bool {
  counts.all(count => count is :total(_))
    or counts.all(count => count is :change(gain) and gain >= 0)
    or counts.all(count => count is :change(gain) and gain <= 0)
}

// For example, "-20 (0, 24)".
pub fn write_counts(counts: [Count]) -> Text {
  require not counts.is_empty() and fit_one_line(counts)

  numbers = grading.write(counts.map(count => "{count.unsigned()}"))
  if counts[0] is :total(_) { return numbers }
  if counts.any(count => count is :change(gain) and gain < 0) { "-{numbers}" } else { "+{numbers}" }
}

fn Count.unsigned(self) -> Int {
  match self {
    :total(stitches) => stitches
    :change(gain) => Int(gain).abs()
  }
}
