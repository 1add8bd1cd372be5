// The way that printed patterns give a number for each size, as in "K 10 (12, 14), turn".

// Something that the designer has to put right, in words that she can be shown.
pub data Mistake { message: Text }

// A text, cut at its numbers. Each number lies between two of the `gaps`, which may be empty.
data Pieces { gaps: List<Text>, numbers: List<Text> }

const digits = ascii_set("0123456789")

fn Pieces.new(text: Str) -> Pieces {
  var pieces = Pieces { gaps: [], numbers: [] }, at = 0
  while text[at..].bytes.find_in(digits) is some(gap_size) {
    start = at + gap_size
    pieces.gaps.push(text[at..start])
    at = end_of_number(text, start)
    pieces.numbers.push(text[start..at])
  }

  pieces.gaps.push(text[at..])
  pieces
}

// A length such as 10.5 is one number.
fn end_of_number(text: [u8], start: Int) -> Int {
  end = text.skip(start, digits)
  has_fraction = text.get(end) == '.' and text.get(end + 1)?.is_digit() == true
  if has_fraction { text.skip(end + 1, digits) } else { end }
}

// How many numbers are in the run that starts at this one. That's 3 for "10 (12, 14)".
fn Pieces.run_length(self, first: Int) -> Int {
  if @gaps[first + 1].trim() != "(" { return 1 }
  for last in first + 1..@numbers.size {
    after = @gaps[last + 1].trim()
    if after.starts_with(")") { return last - first + 1 }
    if after != "," { break }
  }

  1
}

// A list can't follow one of these with no space, since it may be the middle of a number.
const inner_marks = ["/", "\u{2044}", ",", ".", "·"]

// The first list that may begin partway through a number, with the mark before it. That's
// "/2 (3, 4)" for "Rib for 2 1/2 (3, 4) in."
pub fn split_number(text: Str) -> Text? {
  pieces = Pieces(text)
  for at in 0..pieces.numbers.size {
    run = pieces.numbers[at..at + pieces.run_length(at)]
    if run.size > 1 and inner_marks.first_where(it => pieces.gaps[at].ends_with(it)) is some(mark) {
      return "{mark}{run_text(run)}"
    }
  }

  none
}

// How a text reads in each of `size_count` sizes.
pub fn read(text: Str, size_count: Size) -> List<Text> {
  pieces = Pieces(text)
  var texts = List.filled(size_count, pieces.gaps[0]), at = 0
  while at < pieces.numbers.size {
    run = pieces.numbers[at..at + pieces.run_length(at)]
    if run.size != 1 and run.size != size_count {
      sizes = size_count.with_noun("size", "sizes")
      fail Mistake { message: "“{run_text(run)}” has {run.size} numbers for {sizes}." }
    }

    at += run.size
    gap = pieces.gaps[at]
    for size in 0..size_count {
      texts[size] += if run.size == 1 { run[0] + gap } else { run[size] + (gap.cut(')').1 else "") }
    }
  }

  texts
}

pub fn differ_only_in_numbers(a: Str, b: Str) -> Bool { Pieces(a).gaps == Pieces(b).gaps }

// The opposite of `read`, for one or more texts that differ only in their numbers.
pub fn write(texts: [Text]) -> Text {
  sizes = texts.map(text => Pieces(text))
  var written = sizes[0].gaps[0]
  for at, first in sizes[0].numbers {
    run = sizes.map(pieces => pieces.numbers[at])
    written += if run.all(number => number == first) { first } else { run_text(run) }
    written += sizes[0].gaps[at + 1]
  }

  written
}

fn run_text(run: [Text]) -> Text { "{run[0]} ({run[1..].join(", ")})" }
