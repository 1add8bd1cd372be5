// Published patterns, which everyone who is signed in may read.
import calls { Edit, Seen }
import server/backend { Tx, User }
import ../share/details { Details }
import ../share/sheet { Sheet }
import ./access
import ./account
import ./state { Pattern, State }

pub data Summary {
  key id: Text,
  details: Details,
  designer: Text,
  sizes: List<Text>,
  is_retired: Bool,
  may_change: Bool,
}

pub data Listing { id: Text, is_retired: Bool }

pub data Published {
  id: Text,
  details: Details,
  designer: Text,
  published_at: Moment,
  sheet: Sheet,
  listing: Listing,
  may_change: Bool,
}

fn summary(db: State, user: User, id: Str) -> Summary {
  pattern = access.pattern(db, id)
  Summary {
    id,
    details: pattern.details,
    designer: account.name_of(db, pattern.designer_id),
    sizes: pattern.sheet.size_names(),
    is_retired: pattern.is_retired,
    may_change: access.may_change(user, pattern),
  }
}

export query list(user: User, db: State) -> List<Summary> {
  access.pattern_ids(db).map(id => summary(db, user, id))
}

export query one(user: User, db: State, id: Text) -> Published {
  pattern = access.pattern(db, id)
  Published {
    id,
    details: pattern.details,
    designer: account.name_of(db, pattern.designer_id),
    published_at: pattern.published_at,
    sheet: pattern.sheet,
    listing: Listing { id, is_retired: pattern.is_retired },
    may_change: access.may_change(user, pattern),
  }
}

export mutation save_details(
  edit db: State,
  edit tx: Tx,
  id: Text,
  change: Edit<Details>,
) -> Details {
  pattern = access.pattern_to_change(db, tx, id)
  details = change.over(pattern.details)
  db.patterns.put(id, Pattern { ..pattern, details })
  details
}

// A pattern is never deleted, since someone may be halfway through it.
export mutation set_retired(edit db: State, edit tx: Tx, seen: Seen<Listing>, is_retired: Bool) {
  id = seen.value.id
  pattern = access.pattern_to_change(db, tx, id)
  seen.check_unchanged(Listing { id, is_retired: pattern.is_retired })
  db.patterns.put(id, Pattern { ..pattern, is_retired })
}
