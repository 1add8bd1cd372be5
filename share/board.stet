// A knitter's corrections board: each correction for their size, and where it stands for them.
import ./guide { Fix, Wording }
import ./work { Work }

pub type Standing =
  | to_undo        // A row was knitted from the wrong text.
  | left_in        // The same, but the knitter has chosen to live with it.
  | ahead          // No row is wrong, and there's a pass still to come.
  | knitted_right  // Every pass was knitted as it reads now.

// Rows are given by index here. `first_wrong` is the one that undoing would have to go back to, and
// `was` is the text that it was knitted from, or else the text that the fix replaced.
pub data Notice {
  key fix_index: Size,
  fix: Fix,
  standing: Standing,
  rows: List<Int>,
  first_wrong: Int?,
  rows_to_undo: Int,
  next_row: Int?,
  was: Wording,
}

// One notice for each corrected line, in the order that the lines are knitted.
pub fn notices(work: Work) -> List<Notice> {
  var found = List<Notice>()
  for index in 0..work.fixes.size {
    if work.is_in_force(index) { found.push(notice(work, index)) }
  }

  found.sorted_by(it => (it.fix.place.block, it.fix.place.line))
}

fn notice(work: Work, fix_index: Size) -> Notice {
  require fix_index < work.fixes.size

  // No wrong pass over this line is missed, or left on the needles by the count.
  claim every i, row in work.rows {
    if row.place == work.fixes[fix_index].place and work.state(i) is :wrong {
      result.standing is :to_undo and i >= work.rows_done() - result.rows_to_undo
    }
  }

  fix = work.fixes[fix_index]
  rows = work.passes_over(fix.place)
  wrong = work.first_of(rows, :wrong)
  left_in = work.first_of(rows, :left_in)
  next_row = work.first_of(rows, :ahead)
  first_wrong = if wrong is none { left_in } else { wrong }
  Notice {
    fix_index,
    fix,
    standing: standing(wrong is not none, left_in is not none, next_row is not none),
    rows,
    first_wrong,
    rows_to_undo: work.rows_done() - (first_wrong else work.rows_done()),
    next_row,
    was: match first_wrong {
      some(index) => work.wording_in(work.knitted[index].edition, index)
      none => work.wording_in(fix_index, rows[0])
    },
  }
}

table standing(has_wrong: Bool, has_left_in: Bool, has_ahead: Bool) -> Standing {
  true  | _     | _     => :to_undo
  false | true  | _     => :left_in
  false | false | true  => :ahead
  false | false | false => :knitted_right
}
