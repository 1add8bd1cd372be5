// Patterns that a designer is still writing. A draft is saved as it was typed, mistakes and all.
import calls { Edit, Seen }
import server/backend { Staff, Tx }
import server/private_rows { Private }
import ../share/details { Details, Manuscript, Title }
import ./access
import ./state { Draft, State }

pub data SavedDraft { key id: Text, manuscript: Manuscript }
pub data ListedDraft { key id: Text, details: Details }

export query list(designer: Staff, db: State) -> List<ListedDraft> {
  access.draft_ids(db, designer).map(id => {
    ListedDraft { id, details: access.draft(db, designer, id).details }
  })
}

export query one(designer: Staff, db: State, id: Text) -> SavedDraft {
  SavedDraft { id, manuscript: access.draft(db, designer, id) }
}

export mutation add(designer: Staff, edit db: State, edit tx: Tx, title: Title) -> Text {
  id = tx.new_id()
  manuscript = Manuscript { details: Details { title } }
  db.drafts.insert((designer.id, id), Private(designer.id, Draft { manuscript }))
  id
}

export mutation save(
  designer: Staff,
  edit db: State,
  id: Text,
  change: Edit<Manuscript>,
) -> Manuscript {
  manuscript = change.over(access.draft(db, designer, id))
  db.drafts.put((designer.id, id), Private(designer.id, Draft { manuscript }))
  manuscript
}

export mutation delete(designer: Staff, edit db: State, seen: Seen<SavedDraft>) {
  id = seen.value.id
  seen.check_unchanged(SavedDraft { id, manuscript: access.draft(db, designer, id) })
  db.drafts.remove((designer.id, id))
}
