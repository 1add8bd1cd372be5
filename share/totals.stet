// How many stitches are on the needles after each row. A total is always worked out and never
// saved, so one that moves isn't a change to its row's text.
import ./count { Count, Stitches }
import ./grading { Mistake }
import ./guide { Fix, Place, Row }
import ./sheet { Sheet }

// Each row's total by today's text.
pub fn of_rows(rows: [Row], fixes: [Fix]) -> List<Int> {
  claim result.size == rows.size and run_on(result, rows, fixes)

  corrected = corrected_counts(fixes)
  var totals = List<Int>()
  for index, row in rows {
    invariant totals.size == index and run_on(totals, rows, fixes)

    count = corrected.get(row.place) else row.published.count
    totals.push(count.total_after(totals.last() else 0))
  }

  totals
}

// Each total is its line's written total, or the row before's plus its change.
pub spec fn run_on(totals: [Int], rows: [Row], fixes: [Fix]) -> Bool {
  totals.size <= rows.size and every i, total in totals {
    total == match rows[i].wording(fixes, fixes.size).count {
      :total(stitches) => stitches
      :change(gain) => (if i == 0 { 0 } else { totals[i - 1] }) + gain
    }
  }
}

// This saves searching the fixes for each row of each size.
fn corrected_counts(fixes: [Fix]) -> Map<Place, Count> {
  claim every place: Place {
    result.get(place) == fixes.last_where(fix => fix.place == place)?.wording.count
  }

  var counts = Map<Place, Count>()
  for fix in fixes { counts[fix.place] = fix.wording.count }

  counts
}

pub fn of_size(sheet: Sheet, size: Int) -> List<Int> {
  guide = sheet.guide(size)
  of_rows(guide.rows(), guide.fixes)
}

pub spec fn are_within_limits(sheet: Sheet, size: Int) -> Bool {
  every total in of_size(sheet, size) { 0 <= total <= 9_999 }
}

// A row whose total is outside the limits. `index` is one less than its number.
pub data Overrun { size: Int, index: Int, place: Place, total: Int }

pub fn first_overrun(sheet: Sheet) -> Overrun? {
  // No size before the one that's named fails, and nor does any earlier row of that one.
  claim every size in 0..(result?.size else sheet.grades.size) { are_within_limits(sheet, size) }
  claim if result is some(found) {
    totals = of_size(sheet, found.size)
    found.total == totals[found.index]
      and found.place == sheet.guide(found.size).rows()[found.index].place
      and not 0 <= found.total <= 9_999
      and every i in 0..found.index { 0 <= totals[i] <= 9_999 }
  }

  for size in 0..sheet.grades.size {
    totals = of_size(sheet, size)
    index = totals.find_where(total => Stitches.of(total) is none) else continue
    place = sheet.guide(size).rows()[index].place
    return Overrun { size, index, place, total: totals[index] }
  }

  none
}

pub fn Overrun.sentence(self, sheet: Sheet) -> Text {
  row = "In size {sheet.grades[@size].name}, row {@index + 1}"
  "{row} would end with {@total.with_commas()} stitches. Keep every row from 0 to 9,999."
}

// Refuses a correction that has left the sheet with a total outside the limits.
pub fn check_limits(corrected: Sheet) {
  overrun = first_overrun(corrected) else return
  fail Mistake { message: "{corrected.line_name(overrun.place)}: {overrun.sentence(corrected)}" }
}
