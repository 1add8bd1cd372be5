// Published patterns, which everyone who is signed in may read.
import server/backend { User }
import ../share/details { Details }
import ../share/sheet { Sheet }
import ./access
import ./account
import ./state { Pattern, State }

pub data Summary {
  key id: Text,
  details: Details,
  designer: Text,
  sizes: List<Text>,
  may_change: Bool,
}

pub data Published {
  id: Text,
  details: Details,
  designer: Text,
  published_at: Moment,
  sheet: Sheet,
  may_change: Bool,
}

fn summary(db: State, user: User, id: Str) -> Summary {
  pattern = access.pattern(db, id)
  Summary {
    id,
    details: pattern.details,
    designer: account.name_of(db, pattern.designer_id),
    sizes: pattern.sheet.size_names(),
    may_change: access.may_change(user, pattern),
  }
}

export query list(user: User, db: State) -> List<Summary> {
  access.pattern_ids(db).map(id => summary(db, user, id))
}

export query one(user: User, db: State, id: Text) -> Published {
  pattern = access.pattern(db, id)
  Published {
    id,
    details: pattern.details,
    designer: account.name_of(db, pattern.designer_id),
    published_at: pattern.published_at,
    sheet: pattern.sheet,
    may_change: access.may_change(user, pattern),
  }
}
