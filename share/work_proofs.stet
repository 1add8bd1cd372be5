// Rules about a Work that take several calls to state. The app never calls any of this.
//
// Each rule is a function that acts a story out with the real code, and returns whether it ended as
// it should. `claim result` has `stet prove` show that it does for every input. An early
// `return true` leaves out the inputs that the rule isn't about.
part of work

// ## Knitting and undoing

// A knitter who undoes what they're told to, and knits on from the latest text, has nothing more to
// undo.
pub fn undoing_puts_it_right(take work: Work, rows_done: Size) -> Bool {
  claim result

  kept = work.rows_done() - work.rows_to_undo()
  if not kept <= rows_done <= work.rows.size { return true }
  work.move_to(kept, work.latest_edition())
  work.move_to(rows_done, work.latest_edition())
  work.rows_to_undo() == 0
}

// Leaving a line in excuses each of its wrong rows, and counting it again excuses none. Neither
// makes any difference to another line.
pub fn leaving_in_settles_one_line(
  take work: Work,
  fix_index: Size,
  is_left_in: Bool,
  index: Size,
) -> Bool {
  claim result

  if not work.is_in_force(fix_index) or index >= work.rows.size { return true }
  was = work.state(index)
  work.set_left_in(fix_index, is_left_in)
  if work.rows[index].place != work.fixes[fix_index].place or was is :ahead | :right {
    return work.state(index) == was
  }

  work.state(index) == if is_left_in { :left_in } else { :wrong }
}

// Someone who knitted every row as it reads today is never given a second count.
pub fn right_rows_count_as_the_pattern(work: Work) -> Bool {
  claim result

  if work.rows_done() == work.rows.size { return true }
  if any i in 0..work.rows_done() { work.state(i) is not :right } { return true }
  proof right_rows_add_up(work, totals.of_rows(work.rows, work.fixes), work.knitted.size)
  work.own_total() == work.total()
}

// ## Corrections and rewordings

// On a line that has never been reworded, only the very same text will do.
pub fn unreworded_lines_go_by_text(guide: Guide, place: Place, a: Wording, b: Wording) -> Bool {
  claim result

  guide.fixes.any(fix => fix.place == place and fix.is_rewording)
    or Work(guide, []).are_alike(place, a, b) == (a == b)
}

// However far a correction moves the later totals, it changes nothing about another line's rows.
pub fn correcting_spares_other_lines(
  guide: Guide,
  knitted: [Knitted],
  fix: Fix,
  index: Size,
) -> Bool {
  claim result

  later = with_fix(guide, fix)
  (before, after) = (Work(guide, knitted), Work(later, knitted))
  if index >= before.rows.size or before.rows[index].place == fix.place { return true }
  if knitted.get(index) is some(row) {
    trace_row(guide, later, fix, before, after, row.edition, index)
    trace_row(guide, later, fix, before, after, row.left_in else 0, index)
  }

  after.state(index) == before.state(index)
}

// Whatever was posted and knitted before it, a rewording adds nothing to undo. `State.rules` sees
// to it that it keeps its line's count, and that no row names an edition that's still to come.
pub fn rewording_adds_nothing_to_undo(guide: Guide, knitted: [Knitted], fix: Fix) -> Bool {
  claim result

  later = with_fix(guide, fix)
  (before, after) = (Work(guide, knitted), Work(later, knitted))
  latest = before.latest_edition()
  if not fix.is_rewording { return true }
  for index, row in knitted {
    invariant every i in 0..index { is_no_worse(before.state(i), after.state(i)) }

    if row.edition > latest or (row.left_in else 0) > latest { return true }
    if before.rows[index].place == fix.place and before.wording(index).count != fix.wording.count {
      return true
    }

    trace_row(guide, later, fix, before, after, row.edition, index)
    trace_row(guide, later, fix, before, after, row.left_in else 0, index)
  }

  after.rows_to_undo() <= before.rows_to_undo()
    and every i in 0..knitted.size { is_no_worse(before.state(i), after.state(i)) }
}

// Whatever was reworded before it, an ordinary correction is never the same as what it replaced.
pub fn ordinary_corrections_count(guide: Guide, fix: Fix, index: Size) -> Bool {
  claim result

  later = with_fix(guide, fix)
  (before, after) = (Work(guide, []), Work(later, []))
  if fix.is_rewording or index >= before.rows.size or before.rows[index].place != fix.place {
    return true
  }

  trace_row(guide, later, fix, before, after, before.latest_edition(), index)
  after.is_current(before.latest_edition(), index) == (before.wording(index) == fix.wording)
}

// However often a line is reworded and its count corrected, a row is no worse off once that count
// is back to what it was.
pub fn rewordings_outlast_a_wrong_count(
  guide: Guide,
  knitted: [Knitted],
  fixes: [Fix],
  index: Size,
) -> Bool {
  claim result

  before = Work(guide, knitted)
  done = knitted.get(index) else return true
  if done.edition > guide.fixes.size or (done.left_in else 0) > guide.fixes.size { return true }

  row = before.rows[index]
  first = line_of(guide, before, index)
  var later = copy guide, line = copy first
  for fix in fixes {
    invariant later.blocks == guide.blocks and later.fixes.size >= guide.fixes.size
    invariant identical(line, likeness.of_line(later.fixes, row.place, row.published))
    invariant every edition in 0..=guide.fixes.size {
      row.wording(later.fixes, edition) == row.wording(guide.fixes, edition)
    }

    invariant every text: Instruction {
      line.has_chain(text, line.latest.text) or not first.has_chain(text, first.latest.text)
    }

    if fix.place != row.place { return true }
    if not fix.is_rewording and fix.wording.text != line.latest.text { return true }
    later = with_fix_to(row, later, fix)
    line = likeness.of_line(later.fixes, row.place, row.published)
  }

  after = Work(later, knitted)
  last = line_of(later, after, index)
  prove identical(last, line)
  after.wording(index).count != before.wording(index).count
    or is_no_worse(before.state(index), after.state(index))
}

// A mistaken tick that's taken straight back, in either of README.md's ways, leaves each earlier
// row as it would be if those words had been posted without the tick.
pub fn taking_a_tick_back_cancels_it(
  guide: Guide,
  knitted: [Knitted],
  mistaken: Fix,
  were_old_words_wrong: Bool,
  index: Size,
) -> Bool {
  claim result

  before = Work(guide, knitted)
  done = knitted.get(index) else return true
  if done.edition > guide.fixes.size or (done.left_in else 0) > guide.fixes.size { return true }

  (row, was) = (before.rows[index], before.wording(index))
  if mistaken.place != row.place or not mistaken.is_rewording { return true }
  if mistaken.wording.count != was.count { return true }

  unticked = Fix { ..mistaken, is_rewording: false }
  back = Fix { ..mistaken, wording: was, is_rewording: were_old_words_wrong }
  (ticked, plain) = (with_fix_to(row, guide, mistaken), with_fix_to(row, guide, unticked))
  put_back = with_fix_to(row, ticked, back)
  taken_back = if were_old_words_wrong {
    with_fix_to(row, put_back, unticked)
  } else {
    copy put_back
  }

  never_ticked = if were_old_words_wrong { copy plain } else { with_fix_to(row, plain, back) }
  (after, wanted) = (Work(taken_back, knitted), Work(never_ticked, knitted))

  // With the tick or without, just the chains that avoid the two wordings' own are left.
  first = line_of(guide, before, index)
  (line, wanted_line) = (line_of(taken_back, after, index), line_of(never_ticked, wanted, index))
  spec ticked_line = likeness.of_line(ticked.fixes, row.place, row.published)
  spec plain_line = likeness.of_line(plain.fixes, row.place, row.published)
  spec back_line = likeness.of_line(put_back.fixes, row.place, row.published)
  proof likeness.to_and_fro(first, mistaken.wording, first, mistaken, ticked_line)
  proof likeness.to_and_fro(first, mistaken.wording, first, unticked, plain_line)
  proof likeness.to_and_fro(first, mistaken.wording, ticked_line, back, back_line)
  proof if were_old_words_wrong {
    likeness.to_and_fro(first, mistaken.wording, back_line, unticked, line)
  } else {
    likeness.to_and_fro(first, mistaken.wording, plain_line, back, wanted_line)
  }

  spec ends = (first.latest.text, mistaken.wording.text)
  prove every a: Instruction, b: Instruction { line.has_chain(a, b) == first.avoids(a, b, ends) }
  prove every a: Instruction, b: Instruction {
    wanted_line.has_chain(a, b) == first.avoids(a, b, ends)
  }

  prove line.latest == wanted_line.latest
  prove every edition in 0..=guide.fixes.size {
    after.wording_in(edition, index) == before.wording_in(edition, index)
      and wanted.wording_in(edition, index) == before.wording_in(edition, index)
  }

  prove every edition in 0..=guide.fixes.size {
    after.is_current(edition, index) == wanted.is_current(edition, index)
  }

  after.state(index) == wanted.state(index)
}

// ## The rules' helpers
//
// A rule learns what a helper claims by calling it, so one may be called for that alone. Those that
// call `likeness.of_line` are code and not `proof fn`s, so that they only cover calls that return.

fn is_no_worse(was: RowState, now: RowState) -> Bool {
  was is :wrong or now == was or now is :right
}

fn with_fix(take guide: Guide, fix: Fix) -> Guide {
  guide.fixes.push(fix)
  guide
}

// The likeness that decides whether this row is current, whether or not its line has been reworded.
fn line_of(guide: Guide, work: Work, index: Int) -> Likeness {
  proved require work.fixes == guide.fixes and likeness.are_for(guide, work.reworded)
  proved require 0 <= index < work.rows.size and guide.has_row(work.rows[index])

  spec row = work.rows[index]
  claim identical(result, likeness.of_line(work.fixes, row.place, row.published))
  claim result.latest == work.wording(index)
  claim every edition: Edition {
    work.is_current(edition, index) == result.joins(work.wording_in(edition, index), result.latest)
  }

  likeness.of_line(work.fixes, work.rows[index].place, work.rows[index].published)
}

// What adding `fix` to `guide` does to a row that was knitted from `edition`.
fn trace_row(
  guide: Guide,
  later: Guide,
  fix: Fix,
  before: Work,
  after: Work,
  edition: Edition,
  index: Int,
) {
  proved require after.rows == before.rows
    and later.blocks == guide.blocks
    and later.fixes == after.fixes
  proved require before.fixes == guide.fixes and after.fixes == guide.fixes + [fix]
  proved require likeness.are_for(guide, before.reworded)
  proved require likeness.are_for(later, after.reworded)
  proved require 0 <= index < before.rows.size and guide.has_row(before.rows[index])

  claim if before.rows[index].place != fix.place {
    after.is_current(edition, index) == before.is_current(edition, index)
  }

  claim if before.rows[index].place == fix.place
      and fix.is_rewording
      and edition <= guide.fixes.size
      and before.wording(index).count == fix.wording.count
      and before.is_current(edition, index) {
    after.is_current(edition, index)
  }

  claim if before.rows[index].place == fix.place
      and not fix.is_rewording
      and edition == guide.fixes.size {
    after.is_current(edition, index) == (before.wording(index) == fix.wording)
  }

  row = before.rows[index]
  (was, now) = (line_of(guide, before, index), line_of(later, after, index))
  proof likeness.one_more_fix(before.fixes, fix, after.fixes, row.place, row.published)
  prove if row.place == fix.place { now.follows(was, fix) } else { identical(now, was) }
  prove if edition <= guide.fixes.size or row.place != fix.place {
    after.wording_in(edition, index) == before.wording_in(edition, index)
  }

  prove after.wording(index)
    == if row.place == fix.place { fix.wording } else { before.wording(index) }
}

// Adds a fix to this row's line, and says what that does to the line's texts and its likeness.
fn with_fix_to(row: Row, guide: Guide, fix: Fix) -> Guide {
  proved require fix.place == row.place

  claim result.blocks == guide.blocks and result.fixes == guide.fixes + [fix]
  claim row.wording(result.fixes, result.fixes.size) == fix.wording
  claim every edition in 0..=guide.fixes.size {
    row.wording(result.fixes, edition) == row.wording(guide.fixes, edition)
  }

  claim likeness.of_line(result.fixes, row.place, row.published)
    .follows(likeness.of_line(guide.fixes, row.place, row.published), fix)

  later = with_fix(copy guide, fix)
  was = likeness.of_line(guide.fixes, row.place, row.published)
  now = likeness.of_line(later.fixes, row.place, row.published)
  proof likeness.one_more_fix(guide.fixes, fix, later.fixes, row.place, row.published)
  prove now.follows(was, fix)
  later
}

proof fn right_rows_add_up(work: Work, printed: [Int], index: Int) {
  require 0 <= index < printed.size and totals.run_on(printed, work.rows, work.fixes)
  require every i in 0..work.knitted.size { work.state(i) is :right }

  claim work.on_needles(index + 1) == printed[index]

  if index > 0 { right_rows_add_up(work, printed, index - 1) }
}
