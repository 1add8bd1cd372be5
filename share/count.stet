// A line's stitch count, as its designer wrote it.
import ./grading { Mistake }

pub type Stitches = Int where 0 <= it <= 9_999

// How many stitches are on the needles after a row, or how many more than before it.
pub type Count = total(Stitches) | change(i32)

pub fn Count.total_after(self, row_before: Int) -> Int {
  match self {
    :total(stitches) => stitches
    :change(gain) => row_before + gain
  }
}

const signs = ["+", "-", "−", "–"]

// One size's count, once its number has been picked out. That leaves each size with the one sign.
pub fn read_count(text: Str) -> Count {
  if Stitches.of(text.parse_digits(10) else -1) is some(stitches) { return :total(stitches) }

  sign = signs.first_where(it => text.contains(it))
    else fail Mistake { message: "A stitch count is a whole number from 0 to 9999." }
  read_change(text, sign) else fail Mistake {
    message: "A change has one sign, which comes first and covers every size, and then whole numbers of stitches, as in [+2 sts] or [-8 (9, 10) sts].",
  }
}

fn read_change(text: Str, sign: Str) -> Count? {
  number = try (try text.strip_prefix(sign)).trim().parse_digits(10)
  some(:change(try i32.of(if sign == "+" { number } else { -number })))
}

// A printed count has one sign for all its sizes, and a change of zero goes with either.
pub fn fit_one_line(counts: [Count]) -> Bool {
  counts.all(count => count is :total(_))
    or counts.all(count => count is :change(gain) and gain >= 0)
    or counts.all(count => count is :change(gain) and gain <= 0)
}

// For example, "-20 (0, 24)".
pub fn write_counts(counts: [Count]) -> Text {
  require not counts.is_empty() and fit_one_line(counts)

  numbers = grading.write(counts.map(count => "{count.unsigned()}"))
  if counts[0] is :total(_) { return numbers }
  if counts.any(count => count is :change(gain) and gain < 0) { "-{numbers}" } else { "+{numbers}" }
}

fn Count.unsigned(self) -> Int {
  match self {
    :total(stitches) => stitches
    :change(gain) => Int(gain).abs()
  }
}
