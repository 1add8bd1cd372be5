// The rules that `State.rules` holds every change to. state.tests breaks each one on purpose.
//
// `keeps_rule` tests a rule as the server runs, and the `proved require` after it has `stet prove`
// show that no mutation breaks it.
part of state

// ## Names

// This is the one rule that's only tested as the server runs.
fn only_staff_name_others(before: State, after: State, edit tx: Tx) {
  is_own_name = after.names.all_changes(before.names, (member_id, _, _) => member_id == tx.user_id)
  tx.guard_rule(
    "only staff can set someone else's name",
    is_own_name or tx.role >= Role.designer.rank(),
  )
}

// ## Patterns

fn only_its_designer_changes_a_pattern(before: State, after: State, edit tx: Tx) {
  is_designer = tx.role >= Role.designer.rank()
  holds = after.patterns.all_changes(before.patterns, (_, old_pattern, new_pattern) => {
    is_designer
      and (old_pattern is none or old_pattern?.designer_id == tx.user_id)
      and (new_pattern is none or new_pattern?.designer_id == tx.user_id)
  })

  is_kept = tx.keeps_rule("only its designer changes a pattern", holds)
  proved require is_kept
}

// A project records rows by number and editions by count, so it relies on this.
fn lines_change_only_by_corrections(before: State, after: State, edit tx: Tx) {
  holds = after.patterns.all_changes(before.patterns, (_, old_pattern, new_pattern) => {
    was = old_pattern else return true
    new_pattern is some(now)
      and now.sheet.grades == was.sheet.grades
      and now.sheet.corrections.starts_with(was.sheet.corrections)
  })

  is_kept = tx.keeps_rule("published lines change only by a new correction", holds)
  proved require is_kept
}

// A board can't show a correction to a line that its size never knits.
fn corrections_change_their_sizes(before: State, after: State, edit tx: Tx) {
  holds = after.patterns.all_changes(before.patterns, (_, old_pattern, new_pattern) => {
    now = new_pattern else return true
    posted = old_pattern?.sheet.corrections.size else 0
    every index in posted..now.sheet.corrections.size { now.sheet.changed_its_sizes(index) }
  })

  is_kept = tx.keeps_rule("a correction changes a line in each size that gets it", holds)
  proved require is_kept
}

fn rewordings_keep_their_counts(before: State, after: State, edit tx: Tx) {
  holds = after.patterns.all_changes(before.patterns, (_, old_pattern, new_pattern) => {
    now = new_pattern else return true
    posted = old_pattern?.sheet.corrections.size else 0
    every index in posted..now.sheet.corrections.size {
      not now.sheet.corrections[index].is_rewording or now.sheet.kept_its_counts(index)
    }
  })

  is_kept = tx.keeps_rule("a rewording changes no stitch count", holds)
  proved require is_kept
}

fn totals_stay_within_limits(before: State, after: State, edit tx: Tx) {
  holds = after.patterns.all_new_values(
    before.patterns,
    pattern => pattern.sheet,
    sheet => totals.first_overrun(sheet) is none,
  )
  is_kept = tx.keeps_rule("every row's total is from 0 to 9,999", holds)
  proved require is_kept
}

// ## What's private

fn only_its_owner_changes_a_draft(before: State, after: State, edit tx: Tx) {
  holds = after.drafts.all_changes(before.drafts, (key, _, row) => is_own(tx.user_id, key, row))
  is_kept = tx.keeps_rule("nobody else changes a draft", holds)
  proved require is_kept
}

fn only_its_owner_changes_a_project(before: State, after: State, edit tx: Tx) {
  holds = after.projects.all_changes(before.projects, (key, _, row) => is_own(tx.user_id, key, row))
  is_kept = tx.keeps_rule("nobody else changes a project", holds)
  proved require is_kept
}

// privacy.stet proves that no reply reads another's rows. This stops them being copied out.
fn private_work_stays_private(before: State, after: State, edit tx: Tx) {
  is_private_work = not after.projects.all_changes(before.projects, (_, _, _) => false)
    or not after.drafts.all_changes(before.drafts, (_, _, row) => row is none)
  nothing_shows = after.names.all_changes(before.names, (_, _, _) => false)
    and after.patterns.all_changes(before.patterns, (_, _, _) => false)
  holds = nothing_shows or not is_private_work
  is_kept = tx.keeps_rule("private work changes nothing that others read", holds)
  proved require is_kept
}

// ## Projects

fn projects_fit_their_patterns(before: State, after: State, edit tx: Tx) {
  holds = after.projects.all_new_values(
    before.projects,
    row => inside(row).map(it => (it.pattern_id, it.size, it.knitted.size)),
    reached => reached is some((pattern_id, size, row)) and after.has_row(pattern_id, size, row),
  )
  is_kept = tx.keeps_rule("a project is at a size and a row that its pattern has", holds)
  proved require is_kept
}

fn projects_keep_their_pattern_and_size(before: State, after: State, edit tx: Tx) {
  holds = all_project_edits(before, after, (was, now) => {
    now.pattern_id == was.pattern_id and now.size == was.size
  })

  is_kept = tx.keeps_rule("a project keeps its pattern and its size", holds)
  proved require is_kept
}

fn finished_rows_keep_their_text(before: State, after: State, edit tx: Tx) {
  holds = all_project_edits(before, after, (was, now) => {
    every i in 0..min(was.knitted.size, now.knitted.size) {
      now.knitted[i].edition == was.knitted[i].edition
    }
  })

  is_kept = tx.keeps_rule("a row keeps the text that it was knitted from", holds)
  proved require is_kept
}

// Otherwise a knitter couldn't say that they began a row before it was corrected.
fn the_row_in_hand_keeps_its_first_text(before: State, after: State, edit tx: Tx) {
  holds = all_project_edits(before, after, (was, now) => {
    now.knitted.size != was.knitted.size or now.reached_in == was.reached_in
  })

  is_kept = tx.keeps_rule("the row in hand keeps the text that it was begun from", holds)
  proved require is_kept
}

// A stale screen is known by its count of moves.
fn every_move_is_counted(before: State, after: State, edit tx: Tx) {
  holds = all_project_edits(before, after, (was, now) => {
    now.moves > was.moves or (now.moves == was.moves and now.knitted.size == was.knitted.size)
  })

  is_kept = tx.keeps_rule("each change of row counts as a new move", holds)
  proved require is_kept
}

// An edition from the future would hide each correction up to it. The proof starts from any rows at
// all, so this lets off a project that had one already.
fn rows_name_only_posted_texts(before: State, after: State, edit tx: Tx) {
  holds = after.projects.all_changes(before.projects, (_, old_row, new_row) => {
    now = inside(new_row) else return true
    after.has_editions(now) or (inside(old_row) is some(was) and not before.has_editions(was))
  })

  is_kept = tx.keeps_rule("a row only names a text that has been posted", holds)
  proved require is_kept
}

// ## The rules' helpers

fn inside(row: Private<Project>?) -> Project? {
  stored = try row
  try stored.read(private_rows.read_as(stored.owner))
}

// Tests each project that was changed, and not those that were started or removed.
fn all_project_edits(before: State, after: State, rule: fn(Project, Project) -> Bool) -> Bool {
  after.projects.all_changes(before.projects, (_, old_row, new_row) => {
    (some(was), some(now)) = (inside(old_row), inside(new_row)) else return true
    rule(was, now)
  })
}

// `row` is none if it's being removed.
fn is_own<T>(user_id: Str, key: OwnedKey, row: Private<T>?) -> Bool {
  key.0 == user_id and (row is none or row?.owner == user_id)
}

fn State.has_row(self, pattern_id: Str, size: Size, row: Int) -> Bool {
  @patterns.get(pattern_id) is some(pattern)
    and size < pattern.sheet.grades.size
    and row <= pattern.sheet.guide(size).row_count()
}

fn State.has_editions(self, project: Project) -> Bool {
  pattern = @patterns.get(project.pattern_id) else return false
  if project.size >= pattern.sheet.grades.size { return false }

  latest = pattern.sheet.guide(project.size).fixes.size
  project.knitted.all(row => row.edition <= latest and (row.left_in else 0) <= latest)
}
