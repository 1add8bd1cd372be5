// Puts a line's sizes back together, as a printed pattern would have them, and quotes it.
import ./count { fit_one_line, write_counts }
import ./grading
import ./guide { Place, Wording }
import ./sheet { Sheet }

// The sizes that share a line's words and its count's sign. There's one, until a correction gives
// some sizes others.
pub data Variant { sizes: List<Int>, text: Text, stitches: Text }

// How these sizes read a line today.
pub fn variants_of(sheet: Sheet, place: Place, sizes: [Int]) -> List<Variant> {
  variants_after(sheet, sheet.corrections.size, place, sizes)
}

// The same, when only `count` corrections had been posted.
pub fn variants_after(sheet: Sheet, count: Size, place: Place, sizes: [Int]) -> List<Variant> {
  var groups = List<List<Reading>>()
  for reading in take readings_after(sheet, count, place, sizes) {
    match groups.find_where(group => can_share_a_line(group, reading)) {
      some(at) => groups[at].push(reading)
      none => groups.push([reading])
    }
  }

  groups.map(group => Variant {
    sizes: group.map(it => it.size),
    text: grading.write(group.map(it => Text(it.wording.text))),
    stitches: write_counts(group.map(it => it.wording.count)),
  })
}

// A line in one size. `source` is the index of the correction that gave it those words, or none if
// they're as published.
data Reading { size: Int, wording: Wording, source: Int? }

fn readings_after(sheet: Sheet, count: Size, place: Place, sizes: [Int]) -> List<Reading> {
  var to_this_line = List<Int>()
  for index, correction in sheet.corrections.first_items(count) {
    if correction.place == place { to_this_line.push(index) }
  }

  sizes.map(size => Reading {
    size,
    wording: sheet.as_written(count, size, place),
    source: to_this_line.last_where(index => sheet.corrections[index].for_size(size) is not none),
  })
}

fn can_share_a_line(group: [Reading], next: Reading) -> Bool {
  grading.differ_only_in_numbers(group[0].wording.text, next.wording.text)
    and fit_one_line(group.map(it => it.wording.count) + [next.wording.count])
    and not group.any(it => would_split_a_number(it, next))
}

// Sizes that were given "2 1/2" and "2 1/4" apart mustn't be written as "2 1/2 (4)". If she typed
// that list herself, which an older release allowed, it's still shown as she typed it.
fn would_split_a_number(a: Reading, b: Reading) -> Bool {
  were_typed_apart = a.source != b.source
  were_typed_apart
    and grading.split_number(grading.write([a.wording.text, b.wording.text])) is not none
}

// ## Quoting a line

pub fn Variant.line(self) -> Text { quote(@text, @stitches) }

pub fn line_text(wording: Wording) -> Text { quote(wording.text, write_counts([wording.count])) }

fn quote(text: Str, stitches: Str) -> Text { "{text} {quote_count(stitches)}" }

pub fn quote_count(stitches: Str) -> Text { "[{stitches} sts]" }

// ## Lists of sizes and numbers

pub fn name_sizes(sheet: Sheet, sizes: [Int]) -> Text {
  sizes.map(size => sheet.grades[size].name).join(", ")
}

// For example, "4 (5, 6)".
pub fn graded_repeats(sheet: Sheet, block: Int) -> Text {
  grading.write(sheet.grades.map(grade => "{grade.blocks[block].repeats}"))
}

// Every size's count, or none if they can't be written as one.
pub fn graded_stitches(sheet: Sheet, place: Place) -> Text? {
  counts = sheet.sizes().map(size => sheet.as_written(sheet.corrections.size, size, place).count)
  if fit_one_line(counts) { write_counts(counts) } else { none }
}
