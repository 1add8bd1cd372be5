// The owner's worked cases, in which one slip mustn't hide an error or publish one.
import test_tabs { BrowserTab, css }
import server/scenarios { wait }
import ../share/details { Details, Manuscript }
import ./account { joined }
import ./corrections { medium, rib, small }
import ./drafts { designer }
import ./main { play }
import ./patterns { publish }
import ./projects { cast_on, moving, Scene }

// The Kep has ten rows. The Brim's first line, `rib`, is rows 2, 4, 6 and 8.
const kep_lines: List<Text> = [
  "Cast on. [80 (88, 96) sts]",
  "# Brim [4 times]",
  "K2, p2 to end. [80 (88, 96) sts]",
  "Knit. [80 (88, 96) sts]",
  "# Crown",
  "K 8 (9, 10), k2tog. [72 (80, 88) sts]",
]

fn kep(lines: [Text]) -> Manuscript {
  Manuscript { details: Details { title: "Kep" }, sizes: "S, M, L", lines: lines.join("\n") }
}

pub fn ann_knits_the_kep(rows_done: Int) -> Scene {
  (ina, ann) = (designer("ina"), joined("ann"))
  hat = publish(ina, kep(kep_lines))
  Scene { ina, ann, hat, project: cast_on(ann, hat, medium, rows_done) }
}

// How many rows Ann has finished, and how many she has to undo.
pub fn progress(scene: Scene) -> (Int, Int) { (scene.shown().knitted.size, scene.rows_to_undo()) }

pub fn choices(tab: BrowserTab) -> List<Text> { tab.texts(css("fieldset label")) }

// ## Done

test "Done asks which text a corrected row was knitted from" with scenarios, test_tabs {
  texts: List<Text> = ["K2, p2 to end. [88 sts]", "K1, p1 to end. [88 sts] Today's text"]
  (answer, to_undo) = each((0, 1), (1, 0))
  play(() => {
    (scene, bo) = (ann_knits_the_kep(1), joined("bo"))
    (tab, bo_tab) = (scene.open(), bo.open_tab("/projects/{cast_on(bo, scene.hat, small, 1)}"))
    scene.correct(rib, "K1, p1 to end.")
    wait(2s)
    tab.click("Row 2 done")
    expect progress(scene) == (1, 0) and choices(tab) == texts
    tab.click(texts[answer])
    tab.click("Cancel")
    expect progress(scene) == (1, 0) and choices(tab).is_empty()

    tab.click("Row 2 done")
    expect tab.count(css("[type=radio]:checked")) == 0
    tab.click("Save this row")
    expect progress(scene) == (1, 0)
    tab.click(texts[answer])
    tab.click("Save this row")
    expect progress(scene) == (2, to_undo)

    for row in 3..=4 { tab.click("Row {row} done") }
    expect progress(scene).0 == 4
    bo_tab.click("Row 2 done")
    expect bo_tab.is_visible("Row 3 done")
  })
}

test "Done offers each text once, even if the line is corrected back" with scenarios, test_tabs {
  texts: List<Text> = [
    "K2, p2 to end. [88 sts] Today's text",
    "K1, p1 to end. [88 sts]",
    "K3, p1 to end. [88 sts]",
  ]
  (answer, to_undo) = each((0, 0), (1, 1), (2, 1))
  play(() => {
    scene = ann_knits_the_kep(1)
    for text in ["K1, p1 to end.", "K3, p1 to end.", "K2, p2 to end."] { scene.correct(rib, text) }
    tab = scene.open()
    tab.click("Row 2 done")
    expect choices(tab) == texts
    tab.click(texts[answer])
    tab.click("Save this row")
    expect progress(scene) == (2, to_undo)
  })
}

test "an answer stays with its text, if the row is corrected again while she's asked"
    with scenarios, test_tabs {
  play(() => {
    scene = ann_knits_the_kep(1)
    scene.correct(rib, "K1, p1 to end.")
    tab = scene.open()
    tab.click("Row 2 done")
    tab.click("K1, p1 to end. [88 sts] Today's text")
    scene.correct(rib, "K3, p1 to end.")
    wait(2s)
    expect choices(tab)[1..] == ["K1, p1 to end. [88 sts]", "K3, p1 to end. [88 sts] Today's text"]
    tab.click("Save this row")
    expect progress(scene) == (2, 1)
  })
}

test "an answer isn't carried to another row, if a second device moves the counter"
    with scenarios, test_tabs {
  play(() => {
    scene = ann_knits_the_kep(1)
    scene.correct(rib, "K1, p1 to end.")
    tab = scene.open()
    tab.click("Row 2 done")
    tab.click("K1, p1 to end. [88 sts] Today's text")
    scene.ann.send(moving(scene.ann, scene.project, 3))
    scene.correct(rib, "K3, p1 to end.")
    wait(2s)
    expect choices(tab).is_empty()
    tab.click("Row 4 done")
    expect choices(tab).size == 2 and tab.count(css("[type=radio]:checked")) == 0
  })
}

// ## Back a row

test "Back a row asks before it takes out a wrong row, or one that's left in"
    with scenarios, test_tabs {
  is_left_in = each(false, true)
  play(() => {
    scene = ann_knits_the_kep(3)
    scene.correct(rib, "K1, p1 to end.")
    expect progress(scene) == (3, 2)
    tab = scene.open()
    tab.click("Back a row")
    expect progress(scene) == (2, 1)

    if is_left_in { tab.click("Leave it in") }
    before = scene.shown()
    tab.click("Back a row")
    expect scene.shown().knitted.size == 2 and tab.is_visible("Have you really taken out row 2?")
    tab.click("Cancel")
    expect scene.shown() == before

    tab.click("Back a row")
    tab.click("I've taken it out")
    expect progress(scene) == (1, 0)
  })
}

test "a row that turns wrong while Back a row is on its way isn't forgotten"
    with scenarios, test_tabs {
  play(() => {
    scene = ann_knits_the_kep(2)
    tab = scene.open()
    tab.set_network(:late_request(2s))
    tab.click("Back a row")
    scene.correct(rib, "K1, p1 to end.")
    wait(6s)
    expect progress(scene) == (2, 1)
    expect tab.has_text(css("body"), "Row 2 has just been corrected.")
    tab.click("Back a row")
    expect tab.is_visible("Have you really taken out row 2?")
  })
}

test "agreeing about one row doesn't take out another, if a second device moves the counter"
    with scenarios, test_tabs {
  play(() => {
    scene = ann_knits_the_kep(4)
    scene.correct(rib, "K1, p1 to end.")
    tab = scene.open()
    tab.click("Back a row")
    scene.ann.send(moving(scene.ann, scene.project, 2))
    wait(2s)
    tab.click("I've taken it out")
    expect tab.has_text(css("body"), "Your row was changed on another screen.")
    expect progress(scene) == (2, 1)
  })
}

// ## The correction form

// Ina's page, once she has given the Crown other words for S and L.
fn with_split_crown() -> BrowserTab {
  scene = ann_knits_the_kep(0)
  tab = scene.ina.open_tab("/patterns/{scene.hat}")
  tab.click("Correct Crown, line 1 for S, M, L")
  tab.type("Instruction", "K 8 (10), ssk.")
  tab.click("M")
  tab.click("Post correction")
  tab
}

fn crown_lines(tab: BrowserTab) -> List<Text> { tab.texts(css(".variant p"))[3..] }

test "the form offers only the sizes whose line she opened" with scenarios, test_tabs {
  play(() => {
    tab = with_split_crown()
    tab.click("Correct Crown, line 1 for S, L")
    expect choices(tab) == ["S", "L"]
    tab.click("Cancel")
    tab.click("Correct Crown, line 1 for M")
    expect choices(tab) == ["M"]
    tab.type("Instruction", "K 9, ssk.")
    tab.click("Post correction")
    expect crown_lines(tab) == ["K 8 (9, 10), ssk. [72 (80, 88) sts]"]
  })
}

test "she can untick one of them, and the other keeps its numbers" with scenarios, test_tabs {
  play(() => {
    tab = with_split_crown()
    tab.click("Correct Crown, line 1 for S, L")
    tab.click("S")
    tab.type("Instruction", "K 8 (10), skpo.")
    tab.click("Post correction")
    expect crown_lines(tab)
      == ["S: K 8, ssk. [72 sts]", "M: K 9, k2tog. [80 sts]", "L: K 10, skpo. [88 sts]"]
  })
}

test "numbers that she typed for S and L aren't sent to M, if she then ticks that instead"
    with scenarios, test_tabs {
  play(() => {
    scene = ann_knits_the_kep(0)
    tab = scene.ina.open_tab("/patterns/{scene.hat}")
    tab.click("Correct Crown, line 1 for S, M, L")
    tab.click("M")
    tab.type("Instruction", "K 8 (10), ssk.")
    for size in ["L", "M"] { tab.click(size) }
    tab.click("Post correction")
    expect scene.shown().guide.fixes.is_empty()

    tab.type("Instruction", "K 8 (9), ssk.")
    tab.click("Post correction")
    expect crown_lines(tab) == ["S, M: K 8 (9), ssk. [72 (80) sts]", "L: K 10, k2tog. [88 sts]"]
  })
}
