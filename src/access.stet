// Who may see and do what. Queries and mutations get their rows from these functions, and don't
// test the user themselves.
import calls
import server/backend { User }
import ./state { Pattern, State }

// ## Patterns

// The newest comes first.
pub fn pattern_ids(db: State) -> List<Text> { db.patterns.all().reversed().keys() }

// Anyone who is signed in may read a published pattern.
pub fn pattern(db: State, _user: User, id: Str) -> Pattern {
  db.patterns.get(id) else fail calls.not_found("There's no such pattern.")
}
