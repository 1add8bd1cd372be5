// A knitter's corrections board: each correction for their size, and where it stands for them.
import ./guide { Fix, Place, Wording }
import ./work { RowState, Work }

pub type Standing =
  | to_undo        // A row was knitted from the wrong text.
  | left_in        // The same, but the knitter has chosen to live with it.
  | ahead          // No row is wrong, and there's a pass still to come.
  | knitted_right  // Every pass was knitted as it reads now.

// Rows are given by index here. `first_wrong` is the one that undoing would have to go back to, and
// `was` is the text that it was knitted from, or else the text that the fix replaced.
pub data Notice {
  key fix_index: Size,
  fix: Fix,
  standing: Standing,
  rows: List<Int>,
  first_wrong: Int?,
  rows_to_undo: Int,
  next_row: Int?,
  was: Wording,
}

// A rewording isn't marked as one while an earlier correction leaves its line with a row to put
// right.
pub fn Notice.is_rewording(self) -> Bool { @fix.is_rewording and @first_wrong is none }

// One notice for each corrected line, in the order that the lines are knitted.
pub fn notices(work: Work) -> List<Notice> {
  // Every corrected line is here. Since the order is strict, none is here twice.
  claim every fix in work.fixes {
    any shown in result { shown.fix.place == fix.place }
  }

  claim every i in 1..result.size { result[i - 1].order() < result[i].order() }

  // Each is for its line's latest correction.
  claim every shown in result {
    work.is_in_force(shown.fix_index) and shown == notice(work, shown.fix_index)
  }

  // No notice hides a pass that's still to come, or asks for an undo with nothing wrong.
  claim every shown in result {
    shown.next_row is not none
      or every i in work.knitted.size..work.rows.size { work.rows[i].place != shown.fix.place }
  }

  claim every shown in result {
    if shown.standing is :to_undo { has_pass(work, shown.fix.place, :wrong) }
  }

  var found = List<Notice>()
  for index in 0..work.fixes.size {
    invariant every shown in found {
      shown.fix_index < index
        and work.is_in_force(shown.fix_index)
        and shown.fix == work.fixes[shown.fix_index]
    }

    invariant every i, a in found {
      every j, b in found { i == j or a.fix.place != b.fix.place }
    }

    invariant every fix in work.fixes {
      (any shown in found { shown.fix.place == fix.place })
        or any later in index..work.fixes.size { work.fixes[later].place == fix.place }
    }

    if work.is_in_force(index) { found.push(notice(work, index)) }
  }

  found.sorted_by(it => (it.fix.place.block, it.fix.place.line))
}

spec fn Notice.order(self) -> (Int, Int) { (@fix.place.block, @fix.place.line) }

spec fn has_pass(work: Work, place: Place, state: RowState) -> Bool {
  any i, row in work.rows { row.place == place and work.state(i) == state }
}

spec fn is_first_pass(work: Work, place: Place, state: RowState, index: Int?) -> Bool {
  index is some(first)
    and 0 <= first < work.rows.size
    and work.rows[first].place == place
    and work.state(first) == state
    and every i in 0..first { work.rows[i].place != place or work.state(i) != state }
}

fn notice(work: Work, fix_index: Size) -> Notice {
  require fix_index < work.fixes.size

  // No wrong pass over this line is missed, or left on the needles by the count.
  claim every i, row in work.rows {
    if row.place == work.fixes[fix_index].place and work.state(i) is :wrong {
      result.standing is :to_undo and i >= work.rows_done() - result.rows_to_undo
    }
  }

  spec place = work.fixes[fix_index].place
  claim result.fix_index == fix_index and result.fix == work.fixes[fix_index]
  claim result.rows == work.passes_over(place)

  // Its standing is that of its worst pass.
  spec has_wrong = has_pass(work, place, :wrong)
  spec has_left_in = has_pass(work, place, :left_in)
  spec has_ahead = has_pass(work, place, :ahead)
  claim (result.standing is :to_undo) == has_wrong
  claim (result.standing is :left_in) == (has_left_in and not has_wrong)
  claim (result.standing is :ahead) == (has_ahead and not has_left_in and not has_wrong)

  // The count goes back to the first such pass, and no further.
  claim match result.standing {
    :to_undo => is_first_pass(work, place, :wrong, result.first_wrong)
    :left_in => is_first_pass(work, place, :left_in, result.first_wrong)
    :ahead | :knitted_right => result.first_wrong is none and result.rows_to_undo == 0
  }

  claim if result.first_wrong is some(first) {
    first + result.rows_to_undo == work.knitted.size
      and result.was == work.rows[first].wording(work.fixes, work.knitted[first].edition)
  }

  claim if has_ahead {
    is_first_pass(work, place, :ahead, result.next_row)
  } else {
    result.next_row is none
  }

  // No card tells a knitter to undo more than the whole project needs.
  claim if work.rows_to_undo() returns total {
    if result.standing is :to_undo { 0 < result.rows_to_undo <= total }
  }

  fix = work.fixes[fix_index]
  rows = work.passes_over(fix.place)
  wrong = work.first_of(rows, :wrong)
  left_in = work.first_of(rows, :left_in)
  next_row = work.first_of(rows, :ahead)
  first_wrong = if wrong is none { left_in } else { wrong }
  Notice {
    fix_index,
    fix,
    standing: standing(wrong is not none, left_in is not none, next_row is not none),
    rows,
    first_wrong,
    rows_to_undo: work.rows_done() - (first_wrong else work.rows_done()),
    next_row,
    was: match first_wrong {
      some(index) => work.wording_in(work.knitted[index].edition, index)
      none => work.wording_in(fix_index, rows[0])
    },
  }
}

table standing(has_wrong: Bool, has_left_in: Bool, has_ahead: Bool) -> Standing {
  true  | _     | _     => :to_undo
  false | true  | _     => :left_in
  false | false | true  => :ahead
  false | false | false => :knitted_right
}
