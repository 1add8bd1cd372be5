// Published patterns, which everyone who is signed in may read.
import server/backend { User }
import ../share/details { Details }
import ./access
import ./account
import ./state { Pattern, State }

pub data Summary { key id: Text, details: Details, designer: Text }

fn summary(db: State, id: Str, pattern: Pattern) -> Summary {
  Summary { id, details: pattern.details, designer: account.name_of(db, pattern.designer_id) }
}

export query list(user: User, db: State) -> List<Summary> {
  access.pattern_ids(db).map(id => summary(db, id, access.pattern(db, user, id)))
}
