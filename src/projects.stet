// A knitter's own projects: a pattern, a size, and the rows that they've finished.
import calls { Edit, Seen }
import server/backend { Tx, User }
import server/private_rows { Private }
import ../share/board
import ../share/details { Colourway, Details, Notes }
import ../share/guide { Edition, Guide }
import ../share/sheet { are_fixes_for }
import ../share/work { Knitted, Work }
import ./access
import ./state { OwnedKey, Project, State }

const max_projects = 100

// Where a screen shows a project to be. A move from anywhere else is refused.
pub data Position { id: Text, moves: Int }

// The page works the board out from this, with the code in share/.
pub data OpenProject {
  position: Position,
  pattern_id: Text,
  details: Details,
  is_retired: Bool,
  size_name: Text,
  notes: Notes,
  guide: Guide,
  knitted: List<Knitted>,
  reached_in: Edition,
}

fn open(db: State, user: User, id: Str) -> OpenProject {
  project = access.project(db, user, id)
  pattern = access.pattern(db, project.pattern_id)
  OpenProject {
    position: Position { id, moves: project.moves },
    pattern_id: project.pattern_id,
    details: pattern.details,
    is_retired: pattern.is_retired,
    size_name: pattern.sheet.grades[project.size].name,
    notes: project.notes,
    guide: pattern.sheet.guide(project.size),
    knitted: project.knitted,
    reached_in: project.reached_in,
  }
}

export query one(user: User, db: State, id: Text) -> OpenProject {
  // A project is sent its own rows, its own size's lines, and just that size's corrections.
  claim if access.project(db, user, id) returns project {
    if db.patterns.row(project.pattern_id) is some(pattern) {
      succeeds
        and result.knitted == project.knitted
        and result.reached_in == project.reached_in
        and result.position == Position { id, moves: project.moves }
        and result.guide.blocks == pattern.sheet.grades[project.size].blocks
        and are_fixes_for(project.size, pattern.sheet.corrections, result.guide.fixes)
    }
  }

  // It's told whether its pattern is retired.
  claim if succeeds {
    result.is_retired == db.patterns.row(result.pattern_id)?.is_retired
  }

  open(db, user, id)
}

pub data ListedProject {
  key id: Text,
  title: Text,
  colourway: Colourway,
  label: Text,
  size_name: Text,
  row_count: Int,
  rows_done: Int,
  rows_to_undo: Int,
  corrections_ahead: Int,
  is_retired: Bool,
}

fn listed(project: OpenProject) -> ListedProject {
  // The list agrees with the project's own screen.
  claim result.rows_to_undo == Work(project.guide, project.knitted).rows_to_undo()
  claim result.is_retired == project.is_retired

  // A project is never all clear while it has a corrected row to come.
  claim if result.rows_to_undo == 0 and result.corrections_ahead == 0 {
    every fix in project.guide.fixes {
      every i, row in project.guide.rows() { i < project.knitted.size or row.place != fix.place }
    }
  }

  work = Work(project.guide, project.knitted)
  notices = board.notices(work)
  ListedProject {
    id: project.position.id,
    title: project.details.title,
    colourway: project.details.colourway,
    label: project.notes.label,
    size_name: project.size_name,
    row_count: work.rows.size,
    rows_done: work.rows_done(),
    rows_to_undo: work.rows_to_undo(),
    is_retired: project.is_retired,

    // A line with rows to undo has been counted above.
    corrections_ahead: notices.count(it => it.next_row is not none and it.standing is not :to_undo),
  }
}

export query list(user: User, db: State) -> List<ListedProject> {
  // `State.rules` sees to it that each has this owner, and a pattern.
  access.project_ids(db, user).map(id => {
    listed(open(db, user, id) catch _ { panic("a listed project can't be opened") })
  })
}

export mutation start(
  user: User,
  edit db: State,
  edit tx: Tx,
  pattern_id: Text,
  size: Int,
) -> Text {
  require user.id == tx.user_id

  claim if succeeds {
    started = access.project(db, user, result)
    started.pattern_id == pattern_id and started.size == size and started.knitted.is_empty()
  }

  pattern = access.pattern(db, pattern_id)
  if pattern.is_retired { fail calls.invalid("Its designer has retired this pattern.") }
  if not 0 <= size < pattern.sheet.grades.size {
    fail calls.invalid("Choose one of this pattern's sizes.", field: "size")
  }

  if access.project_ids(db, user).size >= max_projects {
    fail calls.invalid("You have {max_projects} projects. Remove one to start another.")
  }

  id = tx.new_id()
  reached_in = pattern.sheet.guide(size).fixes.size
  project = Project { pattern_id, size, reached_in }
  db.projects.insert((tx.user_id, id), Private(tx.user_id, project))
  id
}

// Only the knitter knows which text any new rows were knitted from, so the page passes `edition`.
export mutation move_to(
  user: User,
  edit db: State,
  edit tx: Tx,
  seen: Seen<Position>,
  rows_done: Int,
  edition: Int,
) {
  require user.id == tx.user_id

  // Any fair move is accepted, and each new row is saved with the text that the knitter named.
  claim if access.project(old db, user, seen.value.id) returns was
      and work_on(old db, was) returns begun {
    succeeds
      == (seen.value.moves == was.moves
        and 0 <= rows_done <= begun.rows.size
        and 0 <= edition <= begun.fixes.size)
  }

  claim if succeeds and access.project(old db, user, seen.value.id) returns was {
    now = access.project(db, user, seen.value.id)
    now.knitted.size == rows_done
      and every i, row in now.knitted { row == (was.knitted.get(i) else Knitted { edition }) }
      and (now.pattern_id, now.size, now.notes) == (was.pattern_id, was.size, was.notes)
      and now.moves > was.moves
  }

  // No other project moves.
  claim db.projects.differs_only_at(old db.projects, (tx.user_id, seen.value.id))

  project = at_position(db, user, seen)
  var work = work_on(db, project)
  if not 0 <= rows_done <= work.rows.size {
    fail calls.invalid("Enter a row from 0 to {work.rows.size}.", field: "rows_done")
  }

  if not 0 <= edition <= work.latest_edition() {
    fail calls.invalid("The pattern has never had that text. Reload the page, and try again.")
  }

  is_same_row = rows_done == work.rows_done()
  work.move_to(rows_done, edition)
  prove is_same_row == (work.knitted.size == project.knitted.size)
  put(edit db, tx, seen.value.id, Project {
    ..project,
    knitted: work.knitted,
    moves: project.moves + 1,
    reached_in: if is_same_row { project.reached_in } else { work.latest_edition() },
  })
}

// Going back forgets a row, so the page first asks about one that isn't right. This tests that too,
// since the page may not have heard of the latest correction.
export mutation back_a_row(
  user: User,
  edit db: State,
  edit tx: Tx,
  seen: Seen<Position>,
  is_confirmed: Bool,
) {
  require user.id == tx.user_id

  // A right row needs no confirming, and any other does.
  claim if access.project(old db, user, seen.value.id) returns was
      and work_on(old db, was) returns begun {
    succeeds
      == (seen.value.moves == was.moves
        and was.knitted.size > 0
        and (is_confirmed or begun.state(was.knitted.size - 1) is :right))
  }

  // Just that row goes.
  claim if succeeds and access.project(old db, user, seen.value.id) returns was {
    access.project(db, user, seen.value.id).knitted == was.knitted[..was.knitted.size - 1]
  }

  work = work_on(db, at_position(db, user, seen))
  row = work.rows_done()
  if row == 0 { fail calls.invalid("You haven't finished a row yet.") }
  if work.state(row - 1) is not :right and not is_confirmed {
    fail calls.invalid("Row {row} has just been corrected. Read the correction, and try again.")
  }

  move_to(user, edit db, edit tx, seen, row - 1, work.latest_edition())
}

// A knitter may prefer a small error to undoing many rows, and may change their mind.
export mutation set_left_in(
  user: User,
  edit db: State,
  edit tx: Tx,
  seen: Seen<Position>,
  fix_index: Size,
  is_left_in: Bool,
) {
  require user.id == tx.user_id

  // The choice is saved unless the screen is out of date.
  claim if access.project(old db, user, seen.value.id) returns was
      and work_on(old db, was) returns begun {
    succeeds == (seen.value.moves == was.moves and begun.is_in_force(fix_index))
  }

  claim if succeeds and access.project(old db, user, seen.value.id) returns was {
    now = access.project(db, user, seen.value.id)
    now == Project { ..was, knitted: now.knitted }
      and work_on(old db, was).records_choice(now.knitted, fix_index, is_left_in)
  }

  project = at_position(db, user, seen)
  var work = work_on(db, project)
  if not work.is_in_force(fix_index) {
    fail calls.invalid("That line has been corrected again. Read the new correction first.")
  }

  work.set_left_in(fix_index, is_left_in)
  put(edit db, tx, seen.value.id, Project { ..project, knitted: work.knitted })
}

export mutation save_notes(
  user: User,
  edit db: State,
  edit tx: Tx,
  id: Text,
  change: Edit<Notes>,
) -> Notes {
  require user.id == tx.user_id

  // Saving a note neither moves the counter nor excuses a row.
  claim if succeeds and access.project(old db, user, id) returns was {
    access.project(db, user, id) == Project { ..was, notes: result }
  }

  project = access.project(db, user, id)
  notes = change.over(project.notes)
  put(edit db, tx, id, Project { ..project, notes })
  notes
}

export mutation remove(user: User, edit db: State, edit tx: Tx, seen: Seen<Position>) {
  // Just the project that they were looking at goes.
  claim if succeeds {
    every key: OwnedKey {
      is_it = key == (tx.user_id, seen.value.id)
      db.projects.row(key) == if is_it { none } else { (old db).projects.row(key) }
    }
  }

  _ = at_position(db, user, seen)
  db.projects.remove((tx.user_id, seen.value.id))
}

fn at_position(db: State, user: User, seen: Seen<Position>) -> Project {
  project = access.project(db, user, seen.value.id)
  seen.check_unchanged(
    Position { id: seen.value.id, moves: project.moves },
    message: "Your row was changed on another screen. Check it, and try again.",
  )
  project
}

fn work_on(db: State, project: Project) -> Work {
  claim if db.patterns.row(project.pattern_id) is some(pattern) {
    succeeds
      and result.knitted == project.knitted
      and result.rows == pattern.sheet.guide(project.size).rows()
      and are_fixes_for(project.size, pattern.sheet.corrections, result.fixes)
  }

  Work(access.pattern(db, project.pattern_id).sheet.guide(project.size), project.knitted)
}

fn put(edit db: State, tx: Tx, id: Str, take project: Project) {
  db.projects.put((tx.user_id, id), Private(tx.user_id, project))
}
