import calls { ExportCall }
import test_tabs { BrowserTab, css }
import server/scenarios { TestClient, anonymous, wait }
import ../share/guide { Place }
import ./account { joined, signed_in }
import ./corrections { correct, crown, large, medium, rib, small }
import ./drafts { designer }
import ./main { play }
import ./patterns { publish_hat }

// Ina has published the hat, and Ann is knitting it in size M.
pub data Scene { ina: TestClient, ann: TestClient, hat: Text, project: Text }

pub fn ann_has_knitted(rows_done: Int) -> Scene {
  (ina, ann) = (designer("ina"), joined("ann"))
  hat = publish_hat(ina)
  Scene { ina, ann, hat, project: cast_on(ann, hat, medium, rows_done) }
}

pub fn cast_on(knitter: TestClient, pattern: Str, size: Int, rows_done: Int) -> Text {
  id = knitter.send(Server.projects.start(pattern, size))
  knitter.send(moving(knitter, id, rows_done))
  id
}

// The call that moves a project from where it is now, knitting from the latest text.
pub fn moving(knitter: TestClient, id: Str, rows_done: Int) -> ExportCall<()> {
  shown = knitter.send(Server.projects.one(id))
  Server.projects.move_to(Seen.of(shown.position), rows_done, shown.guide.fixes.size)
}

pub fn Scene.shown(self) -> OpenProject { @ann.send(Server.projects.one(@project)) }

pub fn Scene.open(self) -> BrowserTab { @ann.open_tab("/projects/{@project}") }

pub fn Scene.correct(self, place: Place, text: Str) { correct(@ina, @hat, place, [medium], text) }

pub fn Scene.rows_to_undo(self) -> Int {
  shown = @shown()
  Work(shown.guide, shown.knitted).rows_to_undo()
}

test "a correction for other sizes changes nothing that a project is sent" with scenarios {
  play(() => {
    scene = ann_has_knitted(5)
    before = scene.shown()
    correct(scene.ina, scene.hat, rib, [small, large], "K1, p1 to end.")
    expect scene.shown() == before
    correct(scene.ina, scene.hat, rib, [small, medium, large], "K3 (2, 3), p2 to end.")
    expect scene.shown() == before
  })
}

test "a size, a row or an edition that doesn't exist is refused" with scenarios {
  play(() => {
    scene = ann_has_knitted(9)
    (ann, seen) = (scene.ann, Seen.of(scene.shown().position))
    for (size, row, edition) in [(-1, -1, -1), (3, 10, 1)] {
      expect ann.send(Server.projects.start(scene.hat, size)) fails e
        and e.message == "Choose one of this pattern's sizes."
      expect ann.send(Server.projects.move_to(seen, row, 0)) fails e
        and e.message == "Enter a row from 0 to 9."
      expect ann.send(Server.projects.move_to(seen, 9, edition)) fails e and e.kind is :invalid
    }

    expect ann.send(Server.projects.start("kep", 0)) fails e and e.kind is :not_found
  })
}

test "nobody else can read or change a project, whatever their role" with scenarios {
  play(() => {
    scene = ann_has_knitted(5)
    seen = Seen.of(scene.shown().position)
    expect anonymous().send(Server.projects.one(scene.project)) fails e and e.kind is :signed_out
    for other in [joined("bo"), scene.ina, signed_in("admin")] {
      expect other.send(Server.projects.one(scene.project)) fails e and e.kind is :not_found
      expect other.send(Server.projects.move_to(seen, 0, 0)) fails e and e.kind is :not_found
    }
  })
}

test "a knitter has up to 100 projects" with scenarios {
  play(() => {
    scene = ann_has_knitted(0)
    starting = Server.projects.start(scene.hat, small)
    for _ in 0..99 { _ = scene.ann.send(starting) }
    expect scene.ann.send(starting) fails e and e.message.starts_with("You have 100 projects.")
    _ = scene.ina.send(starting)
  })
}

// ## Through the page

pub fn counter(tab: BrowserTab) -> Text {
  tab.texts(css(".next-row h2, .next-row .badge, .next-row p")).join(" | ")
}

fn set_row(tab: BrowserTab, row: Int) {
  tab.click("Set my row")
  tab.type("Last row finished", "{row}")
}

test "a knitter picks a size, and counts rows to the end" with scenarios, test_tabs {
  play(() => {
    tab = joined("ann").open_tab("/patterns/{publish_hat(designer("ina"))}")
    tab.type("Your size", "L (12 rows)")
    tab.click("Cast on")
    expect counter(tab) == "Row 1 of 12 | Start | Cast on 96. | 96 stitches at the end of this row"
    expect tab.is_disabled("Back a row")
    for row in 1..=4 { tab.click("Row {row} done") }
    tab.click("Back a row")
    expect counter(tab).starts_with("Row 4 of 12 | Brim, 2 of 4 | K2, p2 to end.")

    set_row(tab, 13)
    tab.click("Save my row")
    expect tab.is_visible("Enter a row from 0 to 12.")
    tab.type("Last row finished", "12")
    tab.click("Save my row")
    expect counter(tab).starts_with("Off the needles")
  })
}

test "a row that's corrected while it's being knitted counts as whichever text was used"
    with scenarios, test_tabs {
  (button, to_undo) = each(("Row 2 done", 0), ("I knitted it the old way", 1))
  play(() => {
    scene = ann_has_knitted(1)
    tab = scene.open()
    scene.correct(rib, "K1, p1 to end.")
    wait(2s)
    expect counter(tab).contains("K1, p1 to end.")
    tab.reload()
    expect tab.texts(css(".earlier b")) == ["K2, p2 to end. [88 sts]"]
    tab.click(button)
    expect scene.rows_to_undo() == to_undo
    tab.click("Row 3 done")
    expect tab.count(css(".earlier")) == 0
  })
}

test "someone who jumps over corrected rows has to say which text they knitted"
    with scenarios, test_tabs {
  (choice, to_undo) = each(("first published", 7), ("once row 2 was", 1), ("reads now", 0))
  play(() => {
    scene = ann_has_knitted(0)
    scene.correct(rib, "K1, p1 to end.")
    scene.correct(crown, "*K 9, ssk* to end.")
    tab = scene.open()
    set_row(tab, 1)
    expect tab.count(css("[type=radio]")) == 0
    tab.type("Last row finished", "8")
    tab.click("Save my row")
    expect scene.shown().knitted.is_empty()

    tab.click(tab.texts(css("fieldset label")).filter(label => label.contains(choice))[0])
    tab.click("Save my row")
    expect scene.shown().knitted.size == 8 and scene.rows_to_undo() == to_undo
  })
}
