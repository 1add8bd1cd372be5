// The owner's worked cases, in which a line of the sleeve is only reworded.
import test_tabs { BrowserTab, css }
import server/scenarios { kill, start, wait }
import ../share/guide { Place }
import ../share/samples {
  all_sizes, first_row, increase_row, large, medium, plain_row, small, the_sleeve, top,
}
import ./account { joined }
import ./main { play }
import ./projects
import ./scene { ann_knits, cast_on, moving, Scene }
import ./screen { cards, choices, counts, rewording_tick, type_row, written_lines }

const paired = "M1L, knit to end, m1R."

fn reword_arm(scene: Scene) { scene.pattern.reword(increase_row, [medium], paired, "+2") }

fn listed_to_undo(scene: Scene) -> Int { scene.ann.send(Server.projects.list())[0].rows_to_undo }

// ## Posting one

test "a rewording that changes a written count is refused for every size" with scenarios {
  play(() => {
    scene = ann_knits(the_sleeve, 0)
    before = scene.pattern.totals()
    for (place, count, size) in [
      (top, "-20 (21, 24)", "M"),
      (top, "-20 (22, 99)", "L"),        // This is outside the limits too.
      (first_row, "+40 (44, 48)", "S"),  // No total would move.
    ] {
      expect scene.pattern.reword(place, all_sizes, "Work across.", count) fails e
        and e.message.contains("in size {size},")
        and e.message.ends_with("Post it as an ordinary correction.")
    }

    expect scene.pattern.sheet().corrections.is_empty()
    scene.pattern.reword(top, [small, large], "Decrease evenly across.", "-20 (21, 24)")
    expect scene.pattern.sheet().corrections is [only] and only.is_rewording
    expect scene.pattern.totals() == before
  })
}

test "a rewording doesn't reach a size that skips the line, whatever its count" with scenarios {
  play(() => {
    scene = ann_knits(the_sleeve, 0)
    scene.pattern.reword(Place { block: 2, line: 0 }, all_sizes, "M1L, knit to end.", "+7 (8, 1)")
    expect scene.pattern.sheet().corrections[0].wordings.map(it => it is not none)
      == [false, false, true]
  })
}

test "a rewording has the same checks as any correction" with scenarios {
  play(() => {
    scene = ann_knits(the_sleeve, 0)
    expect scene.pattern.reword(plain_row, all_sizes, "Knit.", "+0") fails e
      and e.message.starts_with("That wouldn't change the line")
    expect scene.pattern.reword(plain_row, [medium], "Knit. [+2 sts] Purl.", "+0") fails e
      and e.message.contains("Knit. [96 sts]")
    expect scene.pattern.as_user(scene.ann).reword(plain_row, [medium], "K.", "+0") fails e
      and e.message == "Only its designer can change this pattern."
  })
}

test "the form says to post a changed count as an ordinary correction" with scenarios, test_tabs {
  play(() => {
    scene = ann_knits(the_sleeve, 0)
    tab = scene.pattern.open()
    tab.click("Correct Top, line 1 for S, M, L")
    tab.type("Instruction", "Decrease evenly across.")
    tab.type("Stitch count", "-20 (21, 24)")
    tab.click(rewording_tick)
    expect tab.has_text(css("form .alert.warning"), "Post it as an ordinary correction.")
    tab.click("Post correction")
    expect scene.pattern.sheet().corrections.is_empty()

    tab.click("M")
    tab.click("Post correction")
    expect written_lines(tab)[4..6]
      == ["S, L: Decrease evenly across. [-20 (24) sts]", "M: Decrease evenly. [-22 sts]"]
    expect scene.pattern.sheet().corrections[0].is_rewording
  })
}

test "a tick that she left unposted isn't there when the form opens again"
    with scenarios, test_tabs {
  way_out = each("cancel", "escape", "reload", "back")
  play(() => {
    scene = ann_knits(the_sleeve, 0)
    tab = scene.ina.open_tab("/patterns")
    tab.set_allowed(:dialogs, true)
    tab.click("Sleeve")
    tab.click("Correct Start, line 1 for S, M, L")
    tab.type("Instruction", "Cast on loosely.")
    tab.click(rewording_tick)
    wait(2s)
    match way_out {
      "cancel" => tab.click("Cancel")
      "escape" => tab.press("escape")
      "reload" => tab.reload()
      else => {
        tab.back()
        tab.click("Sleeve")
      }
    }

    tab.click("Correct Start, line 1 for S, M, L")
    wait(2s)
    expect not tab.is_checked(rewording_tick)
  })
}

// ## The board

fn post_cast_on(tab: BrowserTab, text: Str, is_rewording: Bool) {
  tab.click("Correct Start, line 1 for S, M, L")
  expect not tab.is_checked(rewording_tick)
  tab.type("Instruction", text)
  if is_rewording { tab.click(rewording_tick) }
  tab.click("Post correction")
}

test "the same words leave nothing to undo with the tick, and 9 rows without it"
    with scenarios, test_tabs {
  (is_rewording, to_undo, badge) = each((true, 0, "Rewording"), (false, 9, "9 rows to undo"))
  play(() => {
    scene = ann_knits(the_sleeve, 9)
    post_cast_on(scene.pattern.open(), "Cast on loosely.", is_rewording)
    for _ in 0..2 {
      expect scene.rows_to_undo() == to_undo and listed_to_undo(scene) == to_undo
      tab = scene.open()
      expect cards(tab, "passed") == "Row 1 | {badge}" and cards(tab, "ahead") == ""
      expect tab.texts(css(".now")) == ["Cast on loosely. [44 sts]"]
      expect tab.texts(css("ins")) == ["loosely"]
      expect (tab.count(css(".correction button, .verdict")) == 0) == is_rewording

      tab.visit("/patterns/{scene.pattern.id}?show=corrections")
      expect tab.texts(css(".correction .badge")).has("Rewording") == is_rewording
      kill()
      start([])
    }
  })
}

test "a rewording is ahead while its line has a pass to come, in just its sizes"
    with scenarios, test_tabs {
  play(() => {
    (scene, bo) = (ann_knits(the_sleeve, 5), joined("bo"))
    bos = Server.projects.one(cast_on(bo, scene.pattern, small, 5))
    before = bo.send(bos)
    reword_arm(scene)
    expect bo.send(bos) == before and scene.rows_to_undo() == 0

    tab = scene.open()
    expect cards(tab, "ahead") == "Rows 2, 4, 6 and 8 | Rewording | This row"
    expect cards(tab, "passed") == "" and tab.count(css(".last-correction")) == 0
    expect tab.texts(css("td")).count(cell => cell.starts_with(paired)) == 4
  })
}

test "a correction to another line still counts" with scenarios, test_tabs {
  play(() => {
    scene = ann_knits(the_sleeve, 9)
    scene.pattern.reword(first_row, all_sizes, "Cast on loosely.", "40 (44, 48)")
    scene.pattern.correct(plain_row, all_sizes, "Purl.", "+0")
    tab = scene.open()
    expect cards(tab, "passed") == "Rows 3, 5, 7 and 9 | 7 rows to undo | Row 1 | Rewording"
    expect tab.is_visible("Undo 7 rows") and listed_to_undo(scene) == 7
  })
}

test "a correction after a rewording makes the rows from both texts wrong"
    with scenarios, test_tabs {
  play(() => {
    scene = ann_knits(the_sleeve, 3)
    reword_arm(scene)
    scene.ann.send(moving(scene.ann, scene.project, 7))
    scene.pattern.correct(increase_row, [medium], "M2, knit to end, m2.", "+4")
    tab = scene.open()
    expect cards(tab, "passed") == "Rows 2, 4, 6 and 8 | 6 rows to undo"
    expect cards(tab, "ahead") == "" and tab.is_visible("Undo 6 rows")
  })
}

test "a line that's reworded twice has one card, and a copy has the later words"
    with scenarios, test_tabs {
  play(() => {
    scene = ann_knits(the_sleeve, 9)
    inas = scene.pattern.open()
    for text in ["Cast on loosely.", "Cast on very loosely."] { post_cast_on(inas, text, true) }

    tab = scene.open()
    expect scene.rows_to_undo() == 0 and cards(tab, "passed") == "Row 1 | Rewording"
    expect tab.texts(css(".now")) == ["Cast on very loosely. [44 sts]"]
    tab.visit("/patterns/{scene.pattern.id}?show=corrections")
    expect tab.texts(css(".correction .badge"))
      == ["Rewording", "All sizes", "Rewording", "All sizes"]

    copied = scene.pattern.copy_to_draft().manuscript.lines
    expect copied.starts_with("# Start\nCast on very loosely. [40 (44, 48) sts]\n")
  })
}

test "a rewording doesn't hide the correction before it, or bring back a row that was left in"
    with scenarios, test_tabs {
  play(() => {
    scene = ann_knits(the_sleeve, 5)
    scene.pattern.correct(plain_row, [medium], "Purl.", "+0")
    scene.pattern.reword(plain_row, [medium], "Purl across.", "+0")
    tab = scene.open()
    expect cards(tab, "passed") == "Rows 3, 5, 7 and 9 | 3 rows to undo"
    expect tab.texts(css(".now")) == ["Purl across. [+0 sts]"]

    tab.click("Leave it in")
    scene.pattern.reword(plain_row, [medium], "Purl to end.", "+0")
    wait(2s)
    expect cards(tab, "passed") == "Rows 3, 5, 7 and 9 | Left in, 3 rows back"
    tab.click("Count it again")
    tab.click(css(".verdict button"))
    tab.click("Move my counter back")
    expect cards(tab, "ahead") == "Rows 3, 5, 7 and 9 | Rewording | This row"
    expect tab.texts(css(".last-correction :is(del, ins)")) == ["Knit", "Purl"]
  })
}

// ## Taking a tick back

fn reword_cast_on(scene: Scene, text: Str, stitches: Str = "44") {
  scene.pattern.reword(first_row, [medium], text, stitches)
}

fn correct_cast_on(scene: Scene, text: Str, stitches: Str = "44") {
  scene.pattern.correct(first_row, [medium], text, stitches)
}

fn ann_casts_on_loosely() -> Scene {
  scene = ann_knits(the_sleeve, 0)
  reword_cast_on(scene, "Cast on loosely.")
  scene.ann.send(moving(scene.ann, scene.project, 9))
  scene
}

// Her project's screen and her list have to agree.
fn told_to_undo(scene: Scene) -> Int {
  count = listed_to_undo(scene)
  heading: List<Text> = if count == 0 { [] } else { ["Undo {count} rows"] }
  expect scene.open().texts(css(".verdict h2")) == heading
  count
}

test "taking back a mistaken tick doesn't clear a wrong row" with scenarios, test_tabs {
  play(() => {
    scene = ann_casts_on_loosely()
    correct_cast_on(scene, "Cast on, 2 strands.")
    expect told_to_undo(scene) == 9
    reword_cast_on(scene, "Cast on.")
    expect told_to_undo(scene) == 0
    correct_cast_on(scene, "Cast on, 2 strands.")
    expect told_to_undo(scene) == 9
    kill()
    start([])
    expect told_to_undo(scene) == 9
  })
}

test "taking back a mistaken tick doesn't condemn a right row" with scenarios, test_tabs {
  play(() => {
    scene = ann_casts_on_loosely()
    reword_cast_on(scene, "Cast on.")
    reword_cast_on(scene, "Cast on, 2 strands.")
    correct_cast_on(scene, "Cast on.")
    expect told_to_undo(scene) == 0
  })
}

test "an ordinary correction removes every link in its chain" with scenarios, test_tabs {
  play(() => {
    scene = ann_casts_on_loosely()
    reword_cast_on(scene, "Cast on, 2 strands.")
    correct_cast_on(scene, "Cast on.")
    expect told_to_undo(scene) == 9
    correct_cast_on(scene, "Cast on, 2 strands.")
    expect told_to_undo(scene) == 9
  })
}

test "a correction that changes the count too removes no link" with scenarios, test_tabs {
  play(() => {
    scene = ann_casts_on_loosely()
    correct_cast_on(scene, "Cast on.", stitches: "46")
    expect told_to_undo(scene) == 9
    correct_cast_on(scene, "Cast on.")
    expect told_to_undo(scene) == 0
  })
}

// ## Putting a count back

test "a rewording holds once the count around it is put back" with scenarios, test_tabs {
  play(() => {
    scene = ann_knits(the_sleeve, 9)
    correct_cast_on(scene, "Cast on.", stitches: "46")
    expect told_to_undo(scene) == 9
    bo = joined("bo")
    bos = Scene { ..scene, ann: bo, project: cast_on(bo, scene.pattern, medium, 9) }
    reword_cast_on(scene, "Cast on loosely.", stitches: "46")
    expect told_to_undo(scene) == 9 and told_to_undo(bos) == 0
    correct_cast_on(scene, "Cast on loosely.")
    expect told_to_undo(scene) == 0 and told_to_undo(bos) == 9
  })
}

test "so it does once a change is put back" with scenarios, test_tabs {
  play(() => {
    scene = ann_knits(the_sleeve, 9)
    scene.pattern.correct(increase_row, [medium], "M1, knit to end, m1.", "+4")
    expect told_to_undo(scene) == 8
    scene.pattern.reword(increase_row, [medium], paired, "+4")
    expect told_to_undo(scene) == 8
    scene.pattern.correct(increase_row, [medium], paired, "+2")
    expect told_to_undo(scene) == 0
  })
}

// ## The counter

test "the counter just shows the new words, and each button takes one press"
    with scenarios, test_tabs {
  play(() => {
    scene = ann_knits(the_sleeve, 5)
    tab = scene.open()
    reword_arm(scene)
    wait(2s)
    expect tab.texts(css(".instruction")) == [Text(paired)] and tab.count(css(".earlier")) == 0
    expect counts(tab) == "50 stitches at the end of this row (2 more)"

    tab.click("Row 6 done")
    for rows_done in [6, 5, 4] {
      expect scene.shown().knitted.size == rows_done
      tab.click("Back a row")
    }

    expect scene.shown().knitted.size == 3
  })
}

test "Done still asks about an ordinary correction, and quotes each in its latest words"
    with scenarios, test_tabs {
  texts: List<Text> = ["{paired} [+2 sts]", "M2 at each end. [+4 sts] Today's text"]
  (answer, to_undo) = each((0, 1), (1, 0))
  play(() => {
    scene = ann_knits(the_sleeve, 1)
    reword_arm(scene)
    scene.pattern.correct(increase_row, [medium], "M2, knit to end, m2.", "+4")
    scene.pattern.reword(increase_row, [medium], "M2 at each end.", "+4")
    tab = scene.open()
    expect tab.texts(css(".earlier b")) == texts[..1]
    tab.click("Row 2 done")
    expect choices(tab) == texts
    tab.click(texts[answer])
    tab.click("Save this row")
    expect scene.shown().knitted.size == 2 and scene.rows_to_undo() == to_undo
  })
}

test "Set my row doesn't ask about a rewording" with scenarios, test_tabs {
  play(() => {
    scene = ann_knits(the_sleeve, 1)
    reword_arm(scene)
    tab = scene.open()
    type_row(tab, 9)
    expect choices(tab) == []
    tab.click("Save my row")
    expect scene.shown().knitted.size == 9 and scene.rows_to_undo() == 0
    expect cards(tab, "passed") == "Rows 2, 4, 6 and 8 | Rewording" and cards(tab, "ahead") == ""
  })
}

test "Set my row still asks about an ordinary correction, and a rewording doesn't clear the answer"
    with scenarios, test_tabs {
  answers: List<Text> = ["As it was first published", "As it reads now, with every correction"]
  (answer, edition, to_undo) = each((0, 0, 7), (1, 3, 0))
  play(() => {
    scene = ann_knits(the_sleeve, 1)
    reword_arm(scene)
    scene.pattern.correct(plain_row, [medium], "Purl.", "+0")
    tab = scene.open()
    type_row(tab, 9)
    tab.click(answers[answer])
    scene.pattern.reword(plain_row, [medium], "Purl across.", "+0")
    wait(2s)
    expect choices(tab) == answers
    tab.click("Save my row")
    expect scene.shown().knitted[8].edition == edition and scene.rows_to_undo() == to_undo
  })
}

test "Set my row offers a rewording that an ordinary correction has taken back"
    with scenarios, test_tabs {
  play(() => {
    scene = ann_knits(the_sleeve, 1)
    reword_arm(scene)
    scene.pattern.correct(increase_row, [medium], "M1, knit to end, m1.", "+2")
    tab = scene.open()
    type_row(tab, 9)
    [_, reworded, _] = choices(tab) else panic("there are three answers")
    expect reworded.contains(paired)
    tab.click(reworded)
    tab.click("Save my row")
    expect scene.rows_to_undo() == 8
  })
}
