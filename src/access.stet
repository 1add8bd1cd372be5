// Who may see and do what. Queries and mutations get their rows from these functions, and don't
// test the user themselves.
import calls
import server/backend { Staff, Tx, User }
import server/private_rows { Private }
import ../share/details { Manuscript }
import ./roles { Role }
import ./state { Pattern, Project, State }

// ## Drafts

pub fn draft_ids(db: State, designer: Staff) -> List<Text> {
  db.drafts.keys_in(:under(designer.id)).reversed().map(key => key.1)
}

pub fn draft(db: State, designer: Staff, id: Str) -> Manuscript {
  claim if succeeds { db.drafts.row((designer.id, id))?.owner == designer.id }

  reader = private_rows.read_as(designer.id)
  if db.drafts.get((designer.id, id)) is some(stored) and stored.read(reader) is some(found) {
    return found.manuscript
  }

  fail calls.not_found("That draft isn't here. It may have been published or deleted.")
}

// ## Patterns

// The one that was begun most recently comes first.
pub fn pattern_ids(db: State) -> List<Text> { db.patterns.all().reversed().keys() }

// Anyone who is signed in may read a published pattern.
pub fn pattern(db: State, id: Str) -> Pattern {
  db.patterns.get(id) else fail calls.not_found("There's no such pattern.")
}

pub fn may_change(user: User, published: Pattern) -> Bool {
  is_its_designer(user.id, user.role, published)
}

pub fn pattern_to_change(db: State, tx: Tx, id: Str) -> Pattern {
  published = pattern(db, id)
  if not is_its_designer(tx.user_id, tx.role, published) {
    fail calls.forbidden("Only its designer can change this pattern.")
  }

  published
}

fn is_its_designer(user_id: Str, rank: Int, published: Pattern) -> Bool {
  published.designer_id == user_id and rank >= Role.designer.rank()
}

// ## Projects

pub fn project_ids(db: State, user: User) -> List<Text> {
  db.projects.keys_in(:under(user.id)).reversed().map(key => key.1)
}

// No role lets anyone see another's project, or tell it from one that doesn't exist.
pub fn project(db: State, user: User, id: Str) -> Project {
  claim succeeds == (db.projects.row((user.id, id))?.owner == user.id)
  claim if succeeds { db.projects.row((user.id, id)) == Private(user.id, result) }

  reader = private_rows.read_as(user.id)
  if db.projects.get((user.id, id)) is some(stored) and stored.read(reader) is some(found) {
    return found
  }

  fail calls.not_found("That isn't one of your projects.")
}
