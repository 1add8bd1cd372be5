// These tests break each rule in `State.rules` on purpose. The mutations never do, so nothing else
// would notice if a rule were weakened or removed.
import ../share/guide { Place, Wording }
import ../share/samples { correction, cuffs, gains, says }
import ../share/sheet { Correction }

const designer = Role.designer.rank()
const admin = Role.admin.rank()

fn ribbing() -> Correction { correction(Place { block: 1, line: 0 }, [says("Rib"), none]) }

fn hat_by(designer_id: Str) -> Pattern {
  sheet = Sheet { ..cuffs(), corrections: [ribbing()] }
  Pattern { designer_id, details: Details { title: "Hat" }, sheet, published_at: Moment.epoch() }
}

fn inas_draft(title: Str) -> Private<Draft> {
  Private("ina", Draft { manuscript: Manuscript { details: Details { title } } })
}

// Ina has published two hats, and is writing some mitts. Ann has knitted two rows of one hat.
fn sample_state() -> State {
  var db = State {}
  db.patterns.insert("hat", hat_by("ina"))
  db.patterns.insert("kep", hat_by("ina"))
  db.drafts.insert(("ina", "mitts"), inas_draft("Mitts"))
  knitted = [Knitted { edition: 0 }, Knitted { edition: 0 }]
  db.projects.insert(("ann", "1"), Private("ann", Project {
    pattern_id: "hat",
    size: 0,
    knitted,
    moves: 2,
  }))

  db
}

// Returns whether the rules let `user_id` make this edit to the sample.
fn is_allowed(user_id: Str, role: Int = 0, make_edit: fn(edit State)) -> Bool {
  broken_rule(user_id, role, make_edit) is none
}

// Where rules overlap, a test asks for the name, so that one can't cover for another.
fn broken_rule(user_id: Str, role: Int = 0, make_edit: fn(edit State)) -> Text? {
  before = sample_state()
  var after = copy before, tx = saved_state.fake_tx(user_id, Moment.epoch(), role)
  make_edit(edit after)
  saved_state.run_rules(before, after, edit tx)
  tx.broken_rule.map(rule => "{rule.text()}")
}

test "only staff can set someone else's name" {
  expect is_allowed("ann", db => db.names.put("ann", "Ann"))
  expect not is_allowed("bo", db => db.names.put("ann", "Ann"))
  expect is_allowed("bo", Role.designer.rank(), db => db.names.put("ann", "Ann"))
}

test "only its designer changes a pattern" {
  renamed = Pattern { ..hat_by("ina"), details: Details { title: "Kep" } }
  expect is_allowed("ina", designer, db => db.patterns.put("hat", renamed))
  expect not is_allowed("ina", Role.knitter.rank(), db => db.patterns.put("hat", renamed))
  expect not is_allowed("bo", each(designer, admin), db => db.patterns.put("hat", renamed))
}

test "nobody takes over a pattern, or publishes in another's name" {
  expect is_allowed("bo", designer, db => db.patterns.put("new", hat_by("bo")))
  expect not is_allowed("bo", admin, db => db.patterns.put("hat", hat_by("bo")))
  expect not is_allowed("bo", admin, db => db.patterns.put("new", hat_by("ina")))
}

test "nobody else changes a draft" {
  hap = inas_draft("Hap")
  expect is_allowed("ina", designer, db => db.drafts.put(("ina", "hap"), hap))
  expect not is_allowed("bo", admin, db => db.drafts.put((each("ina", "bo"), "hap"), hap))
  expect not is_allowed("bo", admin, db => db.drafts.remove(("ina", "mitts")))
}

fn may_edit_sheet(change: fn(edit Sheet)) -> Bool {
  var hat = hat_by("ina")
  change(edit hat.sheet)
  is_allowed("ina", designer, db => db.patterns.put("hat", hat))
}

test "published lines change only by a new correction" {
  expect may_edit_sheet(hat => hat.corrections.push(correction(ribbing().place, [says("Moss")])))
  expect not may_edit_sheet(hat => hat.corrections.clear())
  expect not may_edit_sheet(hat => { hat.corrections[0].wordings[1] = says("Rib") })
  expect not may_edit_sheet(hat => { hat.corrections[0].is_rewording = true })
  expect not may_edit_sheet(hat => { hat.grades[0].blocks[1].repeats = 4 })
  expect not may_edit_sheet(hat => { hat.grades[0].blocks[1].lines[0] = says("Rib") })
  expect not is_allowed("ina", designer, db => db.patterns.remove("hat"))
}

fn posting(block: Int, take wordings: List<Wording?>, is_rewording: Bool = false) -> Text? {
  var hat = hat_by("ina")
  hat.sheet.corrections.push(Correction {
    ..correction(Place { block, line: 0 }, wordings),
    is_rewording,
  })

  broken_rule("ina", designer, db => db.patterns.put("hat", hat))
}

test "a correction changes a line in each size that gets it" {
  rule = "a correction changes a line in each size that gets it"
  expect posting(1, [says("Knit"), says("Rib")]) is none and posting(2, [none, says("M1")]) is none
  expect posting(1, [says("Rib"), says("Rib")]) == rule  // S already reads that way.
  expect posting(2, [says("M1"), says("M1")]) == rule    // S has no gusset.
  expect posting(4, [says("Rib")]) == rule and posting(1, [none, none, says("Rib")]) == rule
}

test "a rewording changes no stitch count" {
  rule = "a rewording changes no stitch count"
  expect posting(1, [says("Moss"), says("Moss")], is_rewording: true) is none
  expect posting(1, [says("Moss"), says("Moss", 41)], is_rewording: true) == rule
  expect posting(1, [gains(0)], is_rewording: true) == rule  // The total would still be 40.
}

test "every row's total is from 0 to 9,999" {
  rule = "every row's total is from 0 to 9,999"

  // L works its gusset twice, from 40 stitches.
  expect posting(2, [none, gains(-20)]) is none and posting(2, [none, gains(-21)]) == rule
  expect posting(1, [gains(9_959)]) is none and posting(1, [gains(9_960)]) == rule

  var hat = hat_by("ina")
  hat.sheet.grades[1].blocks[0].lines[0] = gains(-1)
  expect broken_rule("ina", designer, db => db.patterns.put("new", hat)) == rule
}

test "nobody else changes a project" {
  anns = Private("ann", Project { pattern_id: "hat", size: 1 })
  expect is_allowed("ann", db => db.projects.put(("ann", "2"), anns))
  expect not is_allowed("ina", admin, db => db.projects.put((each("ann", "ina"), "1"), anns))
  expect not is_allowed("ina", admin, db => db.projects.remove(("ann", "1")))
}

test "private work changes nothing that others read" {
  rule = "private work changes nothing that others read"
  (work, in_name) = (each("start", "draft", "publish"), each(true, false))
  broken = broken_rule("ina", designer, db => {
    match work {
      "start" =>
        db.projects.put(("ina", "1"), Private("ina", Project { pattern_id: "hat", size: 0 }))
      "draft" => db.drafts.put(("ina", "mitts"), inas_draft("Gloves"))
      else => db.drafts.remove(("ina", "mitts"))
    }

    if in_name { db.names.put("ina", "Ina, size S") } else { db.patterns.put("new", hat_by("ina")) }
  })

  expect if work == "publish" { broken is none } else { broken == rule }
}

test "a project is at a size and a row that its pattern has" {
  (pattern_id, size, rows, fits) = each(
    ("hat", 0, 8, true),
    ("hat", 0, 9, false),
    ("hat", 1, 9, true),
    ("hat", 2, 0, false),
    ("mitts", 0, 0, false),
  )
  project = Project { pattern_id, size, knitted: List.filled(rows, Knitted { edition: 0 }) }
  broken = broken_rule("ann", db => db.projects.put(("ann", "2"), Private("ann", project)))
  expect (broken else "")
    == if fits { "" } else { "a project is at a size and a row that its pattern has" }
}

fn editing_project(change: fn(edit Project)) -> Text? {
  var project = inside(sample_state().projects.get(("ann", "1"))) else panic("it's in the sample")
  change(edit project)
  broken_rule("ann", db => db.projects.put(("ann", "1"), Private("ann", project)))
}

test "a project keeps its pattern and its size" {
  rule = "a project keeps its pattern and its size"
  expect editing_project(it => { it.notes.label = "For Magnie" }) is none
  expect editing_project(it => { it.size = 1 }) == rule
  expect editing_project(it => { it.pattern_id = "kep" }) == rule
}

fn moving_to(editions: [Edition], moves: Int = 3) -> Text? {
  editing_project(project => {
    project.knitted = editions.map(edition => Knitted { edition })
    project.moves = moves
  })
}

test "a row keeps the text that it was knitted from" {
  rule = "a row keeps the text that it was knitted from"
  expect moving_to([0, 0, 1]) is none and moving_to([0]) is none and moving_to([]) is none
  expect moving_to([0, 1]) == rule and moving_to([0, 1, 1]) == rule and moving_to([1]) == rule
}

test "the row in hand keeps the text that it was begun from" {
  (rows_done, rule) = each((1, ""), (2, "the row in hand keeps the text that it was begun from"))
  broken = editing_project(project => {
    project.knitted.truncate(rows_done)
    project.moves += 1
    project.reached_in = 1
  })

  expect (broken else "") == rule
}

test "each change of row counts as a new move" {
  rule = "each change of row counts as a new move"
  expect moving_to([0, 0], moves: 2) is none
  expect moving_to([0], moves: 2) == rule and moving_to([0, 0, 0], moves: 2) == rule
  expect moving_to([0, 0], moves: 1) == rule
}

test "a row only names a text that has been posted" {
  rule = "a row only names a text that has been posted"
  expect editing_project(it => { it.knitted[1].left_in = 1 }) is none
  expect editing_project(it => { it.knitted[1].left_in = 2 }) == rule
  expect moving_to([0, 0, 2]) == rule

  // The hat's one correction isn't for this size.
  large = Project { pattern_id: "hat", size: 1, knitted: [Knitted { edition: 1 }] }
  expect broken_rule("ann", db => db.projects.put(("ann", "2"), Private("ann", large))) == rule
}
