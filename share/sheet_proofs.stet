// Rules about what posting a correction does to a size's rows. The app never calls any of this.
// They're written in the way that work_proofs.stet describes.
part of sheet

// Whether or not a size was left out, each of its passes over the line now reads as the designer
// proposed for that size. Every other row reads as it did.
pub fn correcting_reaches_every_pass(
  take sheet: Sheet,
  proposed: Correction,
  size: Size,
  index: Size,
) -> Bool {
  claim result

  if size >= sheet.grades.size { return true }
  before = sheet.guide(size)
  row = before.rows().get(index) else return true
  proof designer_and_knitter_agree(sheet, size, before.fixes, row)
  sheet.correct(proposed) catch _ {}  // The rule holds even if no size would change.
  after = sheet.guide(size)
  now = row.wording(after.fixes, after.fixes.size)
  if row.place == proposed.place and proposed.wordings.get(size) is some(some(wording)) {
    return now == wording
  }

  now == row.wording(before.fixes, before.fixes.size)
}

// A rewording that isn't refused leaves every row of every size with the count that it had.
pub fn rewording_keeps_every_count(
  take sheet: Sheet,
  proposed: Correction,
  size: Size,
  index: Size,
) -> Bool {
  claim result

  if not proposed.is_rewording { return true }
  sheet.check_rewording(proposed) catch _ { return true }
  if size >= sheet.grades.size { return true }
  before = sheet.guide(size)
  row = before.rows().get(index) else return true
  proof designer_and_knitter_agree(sheet, size, before.fixes, row)
  sheet.correct(proposed) catch _ {}  // The rule holds even if no size would change.
  after = sheet.guide(size)
  row.wording(after.fixes, after.fixes.size).count
    == row.wording(before.fixes, before.fixes.size).count
}

// ## Lemmas

// A line reads as it did until there's a new correction to it. `Sheet.correct` rests on this.
proof fn history_is_kept(was: Sheet, now: Sheet, count: Size, size: Int, place: Place) {
  require now.grades == was.grades and now.corrections.starts_with(was.corrections)

  claim if count >= was.corrections.size
      and now.is_untouched(size, place, was.corrections.size, count) {
    now.wording_after(count, size, place) == was.wording(size, place)
  }

  if was.corrections.find_last_where(correction => correction.touches(size, place)) is some(last) {
    prove now.corrections[last] == was.corrections[last]
    prove now.is_untouched(size, place, last + 1, was.corrections.size)
  }
}

// The line that the designer corrects is the one that a knitter reads, in every pass.
proof fn designer_and_knitter_agree(sheet: Sheet, size: Int, fixes: [Fix], row: Row) {
  require are_fixes_for(size, sheet.corrections, fixes) and sheet.knits(size, row.place)
  require row.published == sheet.grades[size].blocks[row.place.block].lines[row.place.line]

  claim sheet.wording(size, row.place) == row.wording(fixes, fixes.size)

  posted = sheet.corrections
  if posted.find_last_where(correction => correction.touches(size, row.place)) is some(last) {
    earlier = only_for(size, posted[..last])
    later = only_for(size, posted[last + 1..])

    // The last correction to the line is also its last fix, since picking a size keeps the order.
    prove only_for(size, posted) == earlier + [posted[last]] + later
    prove every correction in later { correction.place != row.place }
    prove posted[last].reads_as(fixes[earlier.size], size)
    prove every i in earlier.size + 1..fixes.size { fixes[i].place != row.place }
  }
}
