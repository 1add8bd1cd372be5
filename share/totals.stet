// How many stitches are on the needles after each row. A total is always worked out and never
// saved, so one that moves isn't a change to its row's text.
import ./count { Count }
import ./guide { Fix, Place, Row }

// Each row's total by today's text.
pub fn of_rows(rows: [Row], fixes: [Fix]) -> List<Int> {
  claim result.size == rows.size
  claim every i, row in rows {
    result[i] == match row.wording(fixes, fixes.size).count {
      :total(stitches) => stitches
      :change(gain) => (if i == 0 { 0 } else { result[i - 1] }) + gain
    }
  }

  // This saves searching the fixes for each row.
  var corrected = Map<Place, Count>()
  for fix in fixes { corrected[fix.place] = fix.wording.count }

  var totals = List<Int>()
  for row in rows {
    count = corrected.get(row.place) else row.published.count
    totals.push(count.total_after(totals.last() else 0))
  }

  totals
}
