// What the server saves, and the rules that it follows. Rows are held in memory, and each change is
// synced to a log on disk before the reply is sent.
import server/members
import server/private_rows { Private }
import server/saved_state { Tx }
import server/store
import ../share/details { Details, Manuscript, Notes }
import ../share/guide { Edition }
import ../share/sheet { Sheet }
import ../share/totals
import ../share/work { Knitted }
import ./roles { Role }

part state_rules

// A form shows the message that follows each `where`.
pub type UserName = Text
  where not it.is_blank() and it.char_count() <= 100, "Enter a name of up to 100 characters."

pub data Draft { manuscript: Manuscript }

pub data Pattern {
  designer_id: Text,
  details: Details,
  sheet: Sheet,
  published_at: Moment,
  is_retired: Bool = false,
}

// `moves` goes up at each change of row, so that a late request can't pass for a new one.
pub data Project {
  pattern_id: Text,
  size: Size,
  knitted: List<Knitted> = [],
  moves: Int = 0,
  reached_in: Edition = 0,  // The latest edition when the knitter came to their next row.
  notes: Notes = Notes {},
}

// The owner's id and then the row's, so that one person's rows are next to each other.
pub type OwnedKey = (Text, Text)

pub type State {
  // By user id. Show these to others, and not email addresses.
  pub names: store.Table<Text, UserName> = store.Table(),
  pub patterns: store.Table<Text, Pattern> = store.Table(),  // by id
  pub drafts: store.Table<OwnedKey, Private<Draft>> = store.Table(),
  pub projects: store.Table<OwnedKey, Private<Project>> = store.Table(),
}

pub State is store.Tables

pub const database = saved_state.Database<State>.new()

// Users sign in with an email address that they've shown is theirs. Their session is in a cookie.
pub const store_options: saved_state.Options = saved_state.Options {
  members: members.Options {
    token_transport: :cookie,
    names: :confirmed_emails,
    // So that an admin who leaves can be removed by another. Any admin can then demote or disable
    // the rest.
    top_role: Role.admin.rank(),
  },
}

pub State is saved_state.Stored {
  keeps_members = true
  keeps_jobs = true
  staff_role = Role.designer.rank()  // The lowest rank for an export that takes `Staff`.

  // This runs after every change, whichever mutation, job or sign-up made it. If a rule is broken,
  // nothing is saved. The rules themselves are in state_rules.stet.
  fn rules(before: State, after: State, edit tx: Tx) {
    // A new table won't compile until it's listed here, so that its rules aren't forgotten.
    State { names: _, patterns: _, drafts: _, projects: _ } = after

    only_staff_name_others(before, after, edit tx)

    only_its_designer_changes_a_pattern(before, after, edit tx)
    lines_change_only_by_corrections(before, after, edit tx)
    corrections_change_their_sizes(before, after, edit tx)
    rewordings_keep_their_counts(before, after, edit tx)
    totals_stay_within_limits(before, after, edit tx)

    only_its_owner_changes_a_draft(before, after, edit tx)
    only_its_owner_changes_a_project(before, after, edit tx)
    private_work_stays_private(before, after, edit tx)

    projects_fit_their_patterns(before, after, edit tx)
    projects_keep_their_pattern_and_size(before, after, edit tx)
    finished_rows_keep_their_text(before, after, edit tx)
    the_row_in_hand_keeps_its_first_text(before, after, edit tx)
    every_move_is_counted(before, after, edit tx)
    rows_name_only_posted_texts(before, after, edit tx)

    // The rules' `proved require` lines only reach the mutations if this function has one too
    // (stet doc 18.2). Otherwise they'd have to hold of any two States, and the proof would fail.
    proved require true
  }
}
