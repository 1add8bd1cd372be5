// These tests break each rule in `State.rules` on purpose. The mutations never do, so nothing else
// would notice if a rule were weakened or removed.
import ../share/guide { Place, says }
import ../share/sheet { Correction, correction, cuffs }

const designer = Role.designer.rank()
const admin = Role.admin.rank()

fn ribbing() -> Correction { correction(Place { block: 1, line: 0 }, [says("Rib"), none]) }

fn hat_by(designer_id: Str) -> Pattern {
  sheet = Sheet { ..cuffs(), corrections: [ribbing()] }
  Pattern { designer_id, details: Details { title: "Hat" }, sheet, published_at: Moment.epoch() }
}

fn inas_draft(title: Str) -> Private<Draft> {
  Private("ina", Draft { manuscript: Manuscript { details: Details { title } } })
}

// Ina has published a hat, and is writing some mitts. Ann has started the hat.
fn sample_state() -> State {
  var db = State {}
  db.patterns.insert("hat", hat_by("ina"))
  db.drafts.insert(("ina", "mitts"), inas_draft("Mitts"))
  db.projects.insert(("ann", "1"), Private("ann", Project { pattern_id: "hat", size: 0 }))
  db
}

// Returns whether the rules let `user_id` make this edit to the sample.
fn is_allowed(user_id: Str, role: Int = 0, make_edit: fn(edit State)) -> Bool {
  before = sample_state()
  var after = copy before, tx = saved_state.fake_tx(user_id, Moment.epoch(), role)
  make_edit(edit after)
  saved_state.run_rules(before, after, edit tx)
  tx.broken_rule is none  // It's an Error, whose text() is the rule's message, or else its name.
}

test "only staff can set someone else's name" {
  expect is_allowed("ann", db => db.names.put("ann", "Ann"))
  expect not is_allowed("bo", db => db.names.put("ann", "Ann"))
  expect is_allowed("bo", Role.designer.rank(), db => db.names.put("ann", "Ann"))
}

test "only its designer changes a pattern" {
  renamed = Pattern { ..hat_by("ina"), details: Details { title: "Kep" } }
  expect is_allowed("ina", designer, db => db.patterns.put("hat", renamed))
  expect not is_allowed("ina", Role.knitter.rank(), db => db.patterns.put("hat", renamed))
  expect not is_allowed("bo", each(designer, admin), db => db.patterns.put("hat", renamed))
}

test "nobody takes over a pattern, or publishes in another's name" {
  expect is_allowed("bo", designer, db => db.patterns.put("new", hat_by("bo")))
  expect not is_allowed("bo", admin, db => db.patterns.put("hat", hat_by("bo")))
  expect not is_allowed("bo", admin, db => db.patterns.put("new", hat_by("ina")))
}

test "nobody else changes a draft" {
  hap = inas_draft("Hap")
  expect is_allowed("ina", designer, db => db.drafts.put(("ina", "hap"), hap))
  expect not is_allowed("bo", admin, db => db.drafts.put((each("ina", "bo"), "hap"), hap))
  expect not is_allowed("bo", admin, db => db.drafts.remove(("ina", "mitts")))
}

fn may_edit_sheet(change: fn(edit Sheet)) -> Bool {
  var hat = hat_by("ina")
  change(edit hat.sheet)
  is_allowed("ina", designer, db => db.patterns.put("hat", hat))
}

test "published lines change only by a new correction" {
  expect may_edit_sheet(hat => hat.corrections.push(ribbing()))
  expect not may_edit_sheet(hat => hat.corrections.clear())
  expect not may_edit_sheet(hat => { hat.corrections[0].wordings[1] = says("Rib") })
  expect not may_edit_sheet(hat => { hat.grades[0].blocks[1].repeats = 4 })
  expect not may_edit_sheet(hat => { hat.grades[0].blocks[1].lines[0] = says("Rib") })
  expect not is_allowed("ina", designer, db => db.patterns.remove("hat"))
}

test "nobody else changes a project" {
  anns = Private("ann", Project { pattern_id: "hat", size: 1 })
  expect is_allowed("ann", db => db.projects.put(("ann", "2"), anns))
  expect not is_allowed("ina", admin, db => db.projects.put((each("ann", "ina"), "1"), anns))
  expect not is_allowed("ina", admin, db => db.projects.remove(("ann", "1")))
}

test "a project is at a size and a row that its pattern has" {
  (pattern_id, size, rows, fits) = each(
    ("hat", 0, 8, true),
    ("hat", 0, 9, false),
    ("hat", 1, 9, true),
    ("hat", 2, 0, false),
    ("mitts", 0, 0, false),
  )
  project = Project { pattern_id, size, knitted: List.filled(rows, Knitted { edition: 0 }) }
  expect is_allowed("ann", db => db.projects.put(("ann", "2"), Private("ann", project))) == fits
}
