// Puts a line's sizes back together, as a printed pattern would have them.
import ./count { fit_one_line, write_counts }
import ./grading
import ./guide { Place, Wording }
import ./sheet { Sheet }

// The sizes that share a line's words and its count's sign. There's one, until a correction gives
// some sizes others.
pub data Variant { sizes: List<Int>, text: Text, stitches: Text }

pub fn Variant.line(self) -> Text { "{@text} [{@stitches} sts]" }

// Pass `sources` unless the sizes' texts were all typed together.
pub fn variants_of(wordings: [Wording?], sources: [Int?] = []) -> List<Variant> {
  var groups = List<List<(Int, Wording)>>()
  for size, found in wordings {
    wording = found else continue
    at = groups.find_where(group => {
      grading.differ_only_in_numbers(group[0].1.text, wording.text)
        and fit_one_line(group.map(((_, other)) => other.count) + [wording.count])
        and group.all(((other_size, other)) => {
          // A list that an older release accepted is still shown as she typed it.
          sources.get(other_size) == sources.get(size)
            or grading.split_number(grading.write([other.text, wording.text])) is none
        })
    })

    if at is some(index) {
      groups[index].push((size, wording))
    } else {
      groups.push([(size, wording)])
    }
  }

  groups.map(group => Variant {
    sizes: group.map(((size, _)) => size),
    text: grading.write(group.map(((_, wording)) => Text(wording.text))),
    stitches: write_counts(group.map(((_, wording)) => wording.count)),
  })
}

// Which of this line's corrections each size read, when the pattern had had `count` of them. It's
// none for a size that still read as published.
pub fn sources_after(sheet: Sheet, count: Size, place: Place) -> List<Int?> {
  own = sheet.corrections.first_items(count).filter(correction => correction.place == place)
  sheet.sizes()
    .map(size => own.find_last_where(correction => correction.for_size(size) is not none))
}

pub fn sources_of(sheet: Sheet, place: Place) -> List<Int?> {
  sources_after(sheet, sheet.corrections.size, place)
}

pub fn name_sizes(sheet: Sheet, sizes: [Int]) -> Text {
  sizes.map(size => sheet.grades[size].name).join(", ")
}

// For example, "4 (5, 6)".
pub fn graded_repeats(sheet: Sheet, block: Int) -> Text {
  grading.write(sheet.grades.map(grade => "{grade.blocks[block].repeats}"))
}

// Every size's count, or none if they can't be written as one.
pub fn graded_stitches(sheet: Sheet, place: Place) -> Text? {
  counts = sheet.as_written(place).map(wording => wording.count)
  if fit_one_line(counts) { write_counts(counts) } else { none }
}
