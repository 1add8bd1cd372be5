// Done and "Back a row", where one slip mustn't hide an error. counter_model.tests tries them on
// drawn presses and corrections.
import test_tabs { css }
import server/scenarios { wait }
import ../share/samples { medium, rib, small, the_kep }
import ./account { joined }
import ./main { play }
import ./scene { ann_knits, cast_on, moving }
import ./screen { choices }

// ## Done

test "Done asks which text a corrected row was knitted from" with scenarios, test_tabs {
  texts: List<Text> = ["K2, p2 to end. [88 sts]", "K1, p1 to end. [88 sts] Today's text"]
  (answer, to_undo) = each((0, 1), (1, 0))
  play(() => {
    (scene, bo) = (ann_knits(the_kep, 1), joined("bo"))
    (tab, bo_tab) = (scene.open(), bo.open_tab("/projects/{cast_on(bo, scene.pattern, small, 1)}"))
    scene.pattern.correct(rib, [medium], "K1, p1 to end.")
    wait(2s)
    tab.click("Row 2 done")
    expect scene.progress() == (1, 0) and choices(tab) == texts
    tab.click(texts[answer])
    tab.click("Cancel")
    expect scene.progress() == (1, 0) and choices(tab).is_empty()

    tab.click("Row 2 done")
    expect tab.count(css("[type=radio]:checked")) == 0
    tab.click("Save this row")
    expect scene.progress() == (1, 0)
    tab.click(texts[answer])
    tab.click("Save this row")
    expect scene.progress() == (2, to_undo)

    for row in 3..=4 { tab.click("Row {row} done") }
    expect scene.progress().0 == 4
    bo_tab.click("Row 2 done")
    expect bo_tab.is_visible("Row 3 done")
  })
}

test "Done offers each text once, even if the line is corrected back" with scenarios, test_tabs {
  texts: List<Text> = [
    "K2, p2 to end. [88 sts] Today's text",
    "K1, p1 to end. [88 sts]",
    "K3, p1 to end. [88 sts]",
  ]
  (answer, to_undo) = each((0, 0), (1, 1), (2, 1))
  play(() => {
    scene = ann_knits(the_kep, 1)
    for text in ["K1, p1 to end.", "K3, p1 to end.", "K2, p2 to end."] {
      scene.pattern.correct(rib, [medium], text)
    }

    tab = scene.open()
    tab.click("Row 2 done")
    expect choices(tab) == texts
    tab.click(texts[answer])
    tab.click("Save this row")
    expect scene.progress() == (2, to_undo)
  })
}

test "an answer stays with its text, if the row is corrected again while she's asked"
    with scenarios, test_tabs {
  play(() => {
    scene = ann_knits(the_kep, 1)
    scene.pattern.correct(rib, [medium], "K1, p1 to end.")
    tab = scene.open()
    tab.click("Row 2 done")
    tab.click("K1, p1 to end. [88 sts] Today's text")
    scene.pattern.correct(rib, [medium], "K3, p1 to end.")
    wait(2s)
    expect choices(tab)[1..] == ["K1, p1 to end. [88 sts]", "K3, p1 to end. [88 sts] Today's text"]
    tab.click("Save this row")
    expect scene.progress() == (2, 1)
  })
}

test "an answer isn't carried to another row, if a second device moves the counter"
    with scenarios, test_tabs {
  play(() => {
    scene = ann_knits(the_kep, 1)
    scene.pattern.correct(rib, [medium], "K1, p1 to end.")
    tab = scene.open()
    tab.click("Row 2 done")
    tab.click("K1, p1 to end. [88 sts] Today's text")
    scene.ann.send(moving(scene.ann, scene.project, 3))
    scene.pattern.correct(rib, [medium], "K3, p1 to end.")
    wait(2s)
    expect choices(tab).is_empty()
    tab.click("Row 4 done")
    expect choices(tab).size == 2 and tab.count(css("[type=radio]:checked")) == 0
  })
}

// ## Back a row

test "Back a row asks before it takes out a wrong row, or one that's left in"
    with scenarios, test_tabs {
  is_left_in = each(false, true)
  play(() => {
    scene = ann_knits(the_kep, 3)
    scene.pattern.correct(rib, [medium], "K1, p1 to end.")
    expect scene.progress() == (3, 2)
    tab = scene.open()
    tab.click("Back a row")
    expect scene.progress() == (2, 1)

    if is_left_in { tab.click("Leave it in") }
    before = scene.shown()
    tab.click("Back a row")
    expect scene.shown().knitted.size == 2 and tab.is_visible("Have you really taken out row 2?")
    tab.click("Cancel")
    expect scene.shown() == before

    tab.click("Back a row")
    tab.click("I've taken it out")
    expect scene.progress() == (1, 0)
  })
}

test "a row that turns wrong while Back a row is on its way isn't forgotten"
    with scenarios, test_tabs {
  play(() => {
    scene = ann_knits(the_kep, 2)
    tab = scene.open()
    tab.set_network(:late_request(2s))
    tab.click("Back a row")
    scene.pattern.correct(rib, [medium], "K1, p1 to end.")
    wait(6s)
    expect scene.progress() == (2, 1)
    expect tab.has_text(css("body"), "Row 2 has just been corrected.")
    tab.click("Back a row")
    expect tab.is_visible("Have you really taken out row 2?")
  })
}

test "agreeing about one row doesn't take out another, if a second device moves the counter"
    with scenarios, test_tabs {
  play(() => {
    scene = ann_knits(the_kep, 4)
    scene.pattern.correct(rib, [medium], "K1, p1 to end.")
    tab = scene.open()
    tab.click("Back a row")
    scene.ann.send(moving(scene.ann, scene.project, 2))
    wait(2s)
    tab.click("I've taken it out")
    expect tab.has_text(css("body"), "Your row was changed on another screen.")
    expect scene.progress() == (2, 1)
  })
}
