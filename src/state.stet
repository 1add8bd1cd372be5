// What the server saves, and the rules that it follows. Rows are held in memory, and each change is
// synced to a log on disk before the reply is sent.
import server/members
import server/private_rows { Private }
import server/saved_state
import server/store
import ../share/details { Details, Manuscript, Notes }
import ../share/guide { Edition }
import ../share/sheet { Sheet }
import ../share/totals
import ../share/work { Knitted }
import ./roles { Role }

// A form shows the message that follows each `where`.
pub type UserName = Text
  where not it.is_blank() and it.char_count() <= 100, "Enter a name of up to 100 characters."

pub data Draft { manuscript: Manuscript }

pub data Pattern {
  designer_id: Text,
  details: Details,
  sheet: Sheet,
  published_at: Moment,
  is_retired: Bool = false,
}

// `moves` goes up at each change of row, so that a late request can't pass for a new one.
pub data Project {
  pattern_id: Text,
  size: Size,
  knitted: List<Knitted> = [],
  moves: Int = 0,
  reached_in: Edition = 0,  // The latest edition when the knitter came to their next row.
  notes: Notes = Notes {},
}

// The owner's id and then the row's, so that one person's rows are next to each other.
pub type OwnedKey = (Text, Text)

pub type State {
  // By user id. Show these to others, and not email addresses.
  pub names: store.Table<Text, UserName> = store.Table(),
  pub patterns: store.Table<Text, Pattern> = store.Table(),  // by id
  pub drafts: store.Table<OwnedKey, Private<Draft>> = store.Table(),
  pub projects: store.Table<OwnedKey, Private<Project>> = store.Table(),
}

pub State is store.Tables

pub const database = saved_state.Database<State>.new()

// Users sign in with an email address that they've shown is theirs. Their session is in a cookie.
pub const store_options: saved_state.Options = saved_state.Options {
  members: members.Options {
    token_transport: :cookie,
    names: :confirmed_emails,
    // So that an admin who leaves can be removed by another. Any admin can then demote or disable
    // the rest, so say that in your README.
    top_role: Role.admin.rank(),
  },
}

pub State is saved_state.Stored {
  keeps_members = true
  keeps_jobs = true
  staff_role = Role.designer.rank()  // The lowest rank for an export that takes `Staff`.

  // This runs after every change, whichever mutation, job or sign-up made it. If a rule is broken,
  // nothing is saved. Each `proved require` has `stet prove` show that no mutation breaks its rule.
  fn rules(before: State, after: State, edit tx: saved_state.Tx) {
    // A new table won't compile until it's listed here. Give it a rule, or write `name: _`.
    State { names, patterns, drafts, projects } = after

    only_own_name = names.all_changes(before.names, (member_id, _, _) => member_id == tx.user_id)
    tx.guard_rule(
      "only staff can set someone else's name",
      only_own_name or tx.role >= Role.designer.rank(),
    )

    is_designer = tx.role >= Role.designer.rank()
    only_own_patterns = patterns.all_changes(before.patterns, (_, old_pattern, new_pattern) => {
      is_designer
        and (old_pattern is none or old_pattern?.designer_id == tx.user_id)
        and (new_pattern is none or new_pattern?.designer_id == tx.user_id)
    })

    kept_designers = tx.keeps_rule("only its designer changes a pattern", only_own_patterns)
    proved require kept_designers

    // A project records rows by number and editions by count, so it relies on this.
    only_corrected = patterns.all_changes(before.patterns, (_, old_pattern, new_pattern) => {
      was = old_pattern else return true
      new_pattern is some(now)
        and now.sheet.grades == was.sheet.grades
        and now.sheet.corrections.starts_with(was.sheet.corrections)
    })

    kept_history = tx.keeps_rule("published lines change only by a new correction", only_corrected)
    proved require kept_history

    // A board can't show a correction to a line that its size never knits.
    only_real_changes = patterns.all_changes(before.patterns, (_, old_pattern, new_pattern) => {
      now = new_pattern else return true
      posted = old_pattern?.sheet.corrections.size else 0
      every index in posted..now.sheet.corrections.size { now.sheet.changed_its_sizes(index) }
    })

    kept_real =
      tx.keeps_rule("a correction changes a line in each size that gets it", only_real_changes)
    proved require kept_real

    only_words = patterns.all_changes(before.patterns, (_, old_pattern, new_pattern) => {
      now = new_pattern else return true
      posted = old_pattern?.sheet.corrections.size else 0
      every index in posted..now.sheet.corrections.size {
        not now.sheet.corrections[index].is_rewording or now.sheet.kept_its_counts(index)
      }
    })

    kept_counts = tx.keeps_rule("a rewording changes no stitch count", only_words)
    proved require kept_counts

    totals_fit = patterns.all_new_values(
      before.patterns,
      pattern => pattern.sheet,
      sheet => totals.first_overrun(sheet) is none,
    )
    kept_totals = tx.keeps_rule("every row's total is from 0 to 9,999", totals_fit)
    proved require kept_totals

    only_own_drafts =
      drafts.all_changes(before.drafts, (key, _, row) => is_own(tx.user_id, key, row))
    kept_drafts = tx.keeps_rule("nobody else changes a draft", only_own_drafts)
    proved require kept_drafts

    only_own_projects =
      projects.all_changes(before.projects, (key, _, row) => is_own(tx.user_id, key, row))
    kept_projects = tx.keeps_rule("nobody else changes a project", only_own_projects)
    proved require kept_projects

    // privacy.stet proves that no reply reads another's rows. This stops them being copied out.
    is_private_work = not projects.all_changes(before.projects, (_, _, _) => false)
      or not drafts.all_changes(before.drafts, (_, _, row) => row is none)
    nothing_shows = names.all_changes(before.names, (_, _, _) => false)
      and patterns.all_changes(before.patterns, (_, _, _) => false)
    kept_private = tx.keeps_rule(
      "private work changes nothing that others read",
      nothing_shows or not is_private_work,
    )
    proved require kept_private

    projects_fit = projects.all_new_values(
      before.projects,
      row => inside(row).map(it => (it.pattern_id, it.size, it.knitted.size)),
      reached => reached is some((pattern_id, size, row)) and after.has_row(pattern_id, size, row),
    )
    kept_fit = tx.keeps_rule("a project is at a size and a row that its pattern has", projects_fit)
    proved require kept_fit

    same_size = all_project_edits(before, after, (was, now) => {
      now.pattern_id == was.pattern_id and now.size == was.size
    })

    kept_size = tx.keeps_rule("a project keeps its pattern and its size", same_size)
    proved require kept_size

    same_texts = all_project_edits(before, after, (was, now) => {
      every i in 0..min(was.knitted.size, now.knitted.size) {
        now.knitted[i].edition == was.knitted[i].edition
      }
    })

    kept_texts = tx.keeps_rule("a row keeps the text that it was knitted from", same_texts)
    proved require kept_texts

    // Otherwise a knitter couldn't say that they began a row before it was corrected.
    same_start = all_project_edits(before, after, (was, now) => {
      now.knitted.size != was.knitted.size or now.reached_in == was.reached_in
    })

    kept_start = tx.keeps_rule("the row in hand keeps the text that it was begun from", same_start)
    proved require kept_start

    // A stale screen is known by its count of moves.
    moves_counted = all_project_edits(before, after, (was, now) => {
      now.moves > was.moves or (now.moves == was.moves and now.knitted.size == was.knitted.size)
    })

    kept_moves = tx.keeps_rule("each change of row counts as a new move", moves_counted)
    proved require kept_moves

    // An edition from the future would hide each correction up to it. The proof starts from any
    // rows at all, so this lets off a project that had one already.
    only_posted = projects.all_changes(before.projects, (_, old_row, new_row) => {
      now = inside(new_row) else return true
      after.has_editions(now) or (inside(old_row) is some(was) and not before.has_editions(was))
    })

    kept_posted = tx.keeps_rule("a row only names a text that has been posted", only_posted)
    proved require kept_posted
  }
}

fn inside(row: Private<Project>?) -> Project? {
  stored = try row
  try stored.read(private_rows.read_as(stored.owner))
}

// Tests each project that was changed, and not those that were started or removed.
fn all_project_edits(before: State, after: State, rule: fn(Project, Project) -> Bool) -> Bool {
  after.projects.all_changes(before.projects, (_, old_row, new_row) => {
    (some(was), some(now)) = (inside(old_row), inside(new_row)) else return true
    rule(was, now)
  })
}

// `row` is none if it's being removed.
fn is_own<T>(user_id: Str, key: OwnedKey, row: Private<T>?) -> Bool {
  key.0 == user_id and (row is none or row?.owner == user_id)
}

fn State.has_row(self, pattern_id: Str, size: Size, row: Int) -> Bool {
  @patterns.get(pattern_id) is some(pattern)
    and size < pattern.sheet.grades.size
    and row <= pattern.sheet.guide(size).row_count()
}

fn State.has_editions(self, project: Project) -> Bool {
  pattern = @patterns.get(project.pattern_id) else return false
  if project.size >= pattern.sheet.grades.size { return false }

  latest = pattern.sheet.guide(project.size).fixes.size
  project.knitted.all(row => row.edition <= latest and (row.left_in else 0) <= latest)
}
