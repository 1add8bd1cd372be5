// Puts a line's sizes back together, as a printed pattern would have them.
import ./count { fit_one_line, write_counts }
import ./grading
import ./guide { Place, Wording }
import ./sheet { Sheet }

// The sizes that share a line's words and its count's sign. There's one, until a correction gives
// some sizes others.
pub data Variant { sizes: List<Int>, text: Text, stitches: Text }

pub fn Variant.line(self) -> Text { "{@text} [{@stitches} sts]" }

pub fn variants_of(wordings: [Wording?]) -> List<Variant> {
  var groups = List<List<(Int, Wording)>>()
  for size, found in wordings {
    wording = found else continue
    at = groups.find_where(group => {
      grading.differ_only_in_numbers(group[0].1.text, wording.text)
        and fit_one_line(group.map(((_, other)) => other.count) + [wording.count])
    })

    if at is some(index) {
      groups[index].push((size, wording))
    } else {
      groups.push([(size, wording)])
    }
  }

  groups.map(group => Variant {
    sizes: group.map(((size, _)) => size),
    text: grading.write(group.map(((_, wording)) => Text(wording.text))),
    stitches: write_counts(group.map(((_, wording)) => wording.count)),
  })
}

pub fn name_sizes(sheet: Sheet, sizes: [Int]) -> Text {
  sizes.map(size => sheet.grades[size].name).join(", ")
}

// For example, "4 (5, 6)".
pub fn graded_repeats(sheet: Sheet, block: Int) -> Text {
  grading.write(sheet.grades.map(grade => "{grade.blocks[block].repeats}"))
}

// Every size's count, or none if they can't be written as one.
pub fn graded_stitches(sheet: Sheet, place: Place) -> Text? {
  counts = sheet.as_written(place).map(wording => wording.count)
  if fit_one_line(counts) { write_counts(counts) } else { none }
}
