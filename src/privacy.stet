// Proves that no reply depends on another person's projects or drafts. Nothing calls this code.
//
// Each proof makes one call in two worlds that look alike to the caller, and compares the replies,
// refusals and all. A write also has to leave the worlds looking alike, so the same holds for any
// run of calls. Add a proof for each new export that takes `db`.
import calls { Edit, Seen }
import server/backend { Staff, Tx, User }
import server/store
import ../share/details { Details, Manuscript, Notes, Title }
import ../share/proposal { Proposal }
import ./account
import ./corrections { ShownLine }
import ./drafts { SavedDraft }
import ./patterns { Listing }
import ./projects { Position }
import ./state { OwnedKey, State, UserName }

pub data Worlds { a: State, b: State }

// The two may differ in any project or draft that isn't this person's, and in how many there are.
spec fn Worlds.look_alike(self, user_id: Str) -> Bool {
  identical(@a.names, @b.names) and identical(@a.patterns, @b.patterns) and every key: OwnedKey {
    if key.0 == user_id {
      identical(@a.projects.row(key), @b.projects.row(key))
        and identical(@a.drafts.row(key), @b.drafts.row(key))
    }
  }
}

proof fn lists_match(worlds: Worlds, user_id: Text) {
  require worlds.look_alike(user_id)

  claim worlds.a.projects.keys_in(:under(user_id)) == worlds.b.projects.keys_in(:under(user_id))
  claim worlds.a.drafts.keys_in(:under(user_id)) == worlds.b.drafts.keys_in(:under(user_id))

  keys_match(worlds.a.projects, worlds.b.projects, user_id)
  keys_match(worlds.a.drafts, worlds.b.drafts, user_id)
}

proof fn keys_match<V: Copy + Owned>(
  a: store.Table<OwnedKey, V>,
  b: store.Table<OwnedKey, V>,
  user_id: Text,
) {
  require every key: OwnedKey {
    if key.0 == user_id { (a.row(key) is none) == (b.row(key) is none) }
  }

  claim a.keys_in(:under(user_id)) == b.keys_in(:under(user_id))

  in_a = a.keys_in(:under(user_id))
  in_b = b.keys_in(:under(user_id))
  prove every key in in_a { key.0 == user_id and b.row(key) is not none }
  prove every key in in_b { key.0 == user_id and a.row(key) is not none }
  prove every key in in_a { in_b.has(key) }
  prove every key in in_b { in_a.has(key) }
  same_members_sorted(in_a, in_b, (x, y) => x < y)
}

type Outcome<T, E> = replied(T) | refused(E)

fn outcome<T, E>(call: fn() -> T fails E) -> Outcome<T, E> {
  :replied(call() catch refusal { return :refused(refusal) })
}

fn Worlds.read_alike<T, E>(self, user_id: Text, ask: fn(State) -> T fails E) -> ProofOnly<Bool>
    fails nothing {
  proof if @look_alike(user_id) { lists_match(self, user_id) }
  (in_a, in_b) = (outcome(() => ask(@a)), outcome(() => ask(@b)))
  proof_only(if @look_alike(user_id) { identical(in_a, in_b) })
}

fn Worlds.write_alike<T, E>(
  edit self,
  user_id: Text,
  tx: Tx,
  write: fn(edit State, edit Tx) -> T fails E,
) -> ProofOnly<Bool> fails nothing {
  spec were_alike = @look_alike(user_id) and tx.user_id == user_id
  proof if were_alike { lists_match(self, user_id) }
  var tx_a = copy tx, tx_b = copy tx

  // allow(lost-edit): this world isn't saved.
  in_a = outcome(() => write(edit @a, edit tx_a))

  // allow(lost-edit): nor is this one.
  in_b = outcome(() => write(edit @b, edit tx_b))
  proof_only(if were_alike { identical(in_a, in_b) and @look_alike(user_id) })
}

// ## Queries

pub fn my_name(worlds: Worlds, user: User) -> ProofOnly<Bool> fails nothing {
  claim result

  worlds.read_alike(user.id, db => account.my_name(user, db))
}

pub fn list_patterns(worlds: Worlds, user: User) -> ProofOnly<Bool> fails nothing {
  claim result

  worlds.read_alike(user.id, db => patterns.list(user, db))
}

pub fn one_pattern(worlds: Worlds, user: User, id: Text) -> ProofOnly<Bool> fails nothing {
  claim result

  worlds.read_alike(user.id, db => patterns.one(user, db, id))
}

pub fn list_projects(worlds: Worlds, user: User) -> ProofOnly<Bool> fails nothing {
  claim result

  worlds.read_alike(user.id, db => projects.list(user, db))
}

pub fn one_project(worlds: Worlds, user: User, id: Text) -> ProofOnly<Bool> fails nothing {
  claim result

  worlds.read_alike(user.id, db => projects.one(user, db, id))
}

pub fn list_drafts(worlds: Worlds, staff: Staff) -> ProofOnly<Bool> fails nothing {
  claim result

  worlds.read_alike(staff.id, db => drafts.list(staff, db))
}

pub fn one_draft(worlds: Worlds, staff: Staff, id: Text) -> ProofOnly<Bool> fails nothing {
  claim result

  worlds.read_alike(staff.id, db => drafts.one(staff, db, id))
}

// ## Mutations

pub fn rename(edit worlds: Worlds, user: User, tx: Tx, change: Edit<UserName>) -> ProofOnly<Bool>
    fails nothing {
  claim result

  worlds.write_alike(user.id, tx, (db, _) => account.rename(user, edit db, change))
}

pub fn start_project(
  edit worlds: Worlds,
  user: User,
  tx: Tx,
  pattern_id: Text,
  size: Int,
) -> ProofOnly<Bool> fails nothing {
  claim result

  worlds.write_alike(
    user.id,
    tx,
    (db, its_tx) => projects.start(user, edit db, edit its_tx, pattern_id, size),
  )
}

pub fn move_to(
  edit worlds: Worlds,
  user: User,
  tx: Tx,
  seen: Seen<Position>,
  rows_done: Int,
  edition: Int,
) -> ProofOnly<Bool> fails nothing {
  claim result

  worlds.write_alike(
    user.id,
    tx,
    (db, its_tx) => projects.move_to(user, edit db, edit its_tx, seen, rows_done, edition),
  )
}

pub fn back_a_row(
  edit worlds: Worlds,
  user: User,
  tx: Tx,
  seen: Seen<Position>,
  is_confirmed: Bool,
) -> ProofOnly<Bool> fails nothing {
  claim result

  worlds.write_alike(
    user.id,
    tx,
    (db, its_tx) => projects.back_a_row(user, edit db, edit its_tx, seen, is_confirmed),
  )
}

pub fn set_left_in(
  edit worlds: Worlds,
  user: User,
  tx: Tx,
  seen: Seen<Position>,
  fix_index: Size,
  is_left_in: Bool,
) -> ProofOnly<Bool> fails nothing {
  claim result

  worlds.write_alike(
    user.id,
    tx,
    (db, its_tx) => projects.set_left_in(user, edit db, edit its_tx, seen, fix_index, is_left_in),
  )
}

pub fn save_notes(
  edit worlds: Worlds,
  user: User,
  tx: Tx,
  id: Text,
  change: Edit<Notes>,
) -> ProofOnly<Bool> fails nothing {
  claim result

  worlds.write_alike(
    user.id,
    tx,
    (db, its_tx) => projects.save_notes(user, edit db, edit its_tx, id, change),
  )
}

pub fn remove_project(
  edit worlds: Worlds,
  user: User,
  tx: Tx,
  seen: Seen<Position>,
) -> ProofOnly<Bool> fails nothing {
  claim result

  worlds.write_alike(user.id, tx, (db, its_tx) => projects.remove(user, edit db, edit its_tx, seen))
}

pub fn post_correction(
  edit worlds: Worlds,
  user: User,
  tx: Tx,
  seen: Seen<ShownLine>,
  proposal: Proposal,
) -> ProofOnly<Bool> fails nothing {
  claim result

  worlds.write_alike(
    user.id,
    tx,
    (db, its_tx) => corrections.post(edit db, edit its_tx, seen, proposal),
  )
}

pub fn save_details(
  edit worlds: Worlds,
  user: User,
  tx: Tx,
  id: Text,
  change: Edit<Details>,
) -> ProofOnly<Bool> fails nothing {
  claim result

  worlds.write_alike(
    user.id,
    tx,
    (db, its_tx) => patterns.save_details(edit db, edit its_tx, id, change),
  )
}

pub fn set_retired(
  edit worlds: Worlds,
  user: User,
  tx: Tx,
  seen: Seen<Listing>,
  is_retired: Bool,
) -> ProofOnly<Bool> fails nothing {
  claim result

  worlds.write_alike(
    user.id,
    tx,
    (db, its_tx) => patterns.set_retired(edit db, edit its_tx, seen, is_retired),
  )
}

pub fn add_draft(edit worlds: Worlds, staff: Staff, tx: Tx, title: Title) -> ProofOnly<Bool>
    fails nothing {
  claim result

  worlds.write_alike(staff.id, tx, (db, its_tx) => drafts.add(staff, edit db, edit its_tx, title))
}

pub fn copy_pattern(edit worlds: Worlds, staff: Staff, tx: Tx, id: Text) -> ProofOnly<Bool>
    fails nothing {
  claim result

  worlds.write_alike(
    staff.id,
    tx,
    (db, its_tx) => drafts.copy_pattern(staff, edit db, edit its_tx, id),
  )
}

pub fn save_draft(
  edit worlds: Worlds,
  staff: Staff,
  tx: Tx,
  id: Text,
  change: Edit<Manuscript>,
) -> ProofOnly<Bool> fails nothing {
  claim result

  worlds.write_alike(
    staff.id,
    tx,
    (db, its_tx) => drafts.save(staff, edit db, edit its_tx, id, change),
  )
}

pub fn delete_draft(
  edit worlds: Worlds,
  staff: Staff,
  tx: Tx,
  seen: Seen<SavedDraft>,
) -> ProofOnly<Bool> fails nothing {
  claim result

  worlds.write_alike(staff.id, tx, (db, its_tx) => drafts.delete(staff, edit db, edit its_tx, seen))
}

pub fn publish(
  edit worlds: Worlds,
  staff: Staff,
  tx: Tx,
  id: Text,
  change: Edit<Manuscript>,
) -> ProofOnly<Bool> fails nothing {
  claim result

  worlds.write_alike(
    staff.id,
    tx,
    (db, its_tx) => drafts.publish(staff, edit db, edit its_tx, id, change),
  )
}
