// Patterns that a designer is still writing. A draft is saved as it was typed, mistakes and all.
import calls { Edit, Seen }
import server/backend { Staff, Tx }
import server/private_rows { Private }
import ../share/details { Details, Manuscript, max_characters, Title }
import ../share/notation
import ./access
import ./reprint
import ./state { Draft, OwnedKey, Pattern, State }

pub data SavedDraft { key id: Text, manuscript: Manuscript }
pub data ListedDraft { key id: Text, details: Details }

export query list(designer: Staff, db: State) -> List<ListedDraft> {
  access.draft_ids(db, designer).map(id => {
    ListedDraft { id, details: access.draft(db, designer, id).details }
  })
}

export query one(designer: Staff, db: State, id: Text) -> SavedDraft {
  SavedDraft { id, manuscript: access.draft(db, designer, id) }
}

fn put(edit db: State, tx: Tx, id: Str, manuscript: Manuscript) {
  db.drafts.put((tx.user_id, id), Private(tx.user_id, Draft { manuscript }))
}

export mutation add(designer: Staff, edit db: State, edit tx: Tx, title: Title) -> Text {
  id = tx.new_id()
  put(edit db, tx, id, Manuscript { details: Details { title } })
  id
}

// For a change that a correction can't make, such as another row or another size.
export mutation copy_pattern(_: Staff, edit db: State, edit tx: Tx, pattern_id: Text) -> Text {
  pattern = access.pattern_to_change(db, tx, pattern_id)
  lines = reprint.lines(pattern.sheet)
  if lines.char_count() > max_characters { fail calls.invalid("This pattern is too long to copy.") }

  (id, sizes) = (tx.new_id(), pattern.sheet.size_names().join(", "))
  put(edit db, tx, id, Manuscript { details: pattern.details, sizes, lines })
  id
}

export mutation save(
  designer: Staff,
  edit db: State,
  edit tx: Tx,
  id: Text,
  change: Edit<Manuscript>,
) -> Manuscript {
  manuscript = change.over(access.draft(db, designer, id))
  put(edit db, tx, id, manuscript)
  manuscript
}

export mutation delete(designer: Staff, edit db: State, edit tx: Tx, seen: Seen<SavedDraft>) {
  // Just the draft that she was looking at goes.
  claim if succeeds {
    every key: OwnedKey {
      is_it = key == (tx.user_id, seen.value.id)
      db.drafts.row(key) == if is_it { none } else { (old db).drafts.row(key) }
    }
  }

  id = seen.value.id
  seen.check_unchanged(SavedDraft { id, manuscript: access.draft(db, designer, id) })
  db.drafts.remove((tx.user_id, id))
}

// This publishes what's in her form, saved or not, since that's what she has previewed. The pattern
// keeps the draft's id.
export mutation publish(
  designer: Staff,
  edit db: State,
  edit tx: Tx,
  id: Text,
  change: Edit<Manuscript>,
) -> Manuscript {
  manuscript = change.over(access.draft(db, designer, id))
  sheet = notation.read(manuscript.sizes, manuscript.lines) catch mistake {
    fail calls.invalid(mistake.sentence())
  }

  pattern = Pattern {
    designer_id: tx.user_id,
    details: manuscript.details,
    sheet,
    published_at: tx.now,
  }

  db.patterns.insert(id, pattern)
  db.drafts.remove((tx.user_id, id))
  manuscript
}
