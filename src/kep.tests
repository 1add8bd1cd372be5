// The owner's worked cases, in which one slip mustn't hide an error or publish one.
import test_tabs { BrowserTab, css }
import server/members
import server/saved_state
import server/scenarios { wait }
import ../share/details { Details, Manuscript }
import ../share/guide { Block }
import ../share/samples { medium, rib, says, small, the_kep, with_line }
import ../share/sheet { Grade, Sheet }
import ./account { joined, signed_in }
import ./drafts
import ./main { play, play_on, serve }
import ./patterns
import ./roles { Role }
import ./scene { ann_knits, cast_on, designer, moving, publish }
import ./screen { choices, counter, written_lines }
import ./state { database, Pattern }

// ## Done

test "Done asks which text a corrected row was knitted from" with scenarios, test_tabs {
  texts: List<Text> = ["K2, p2 to end. [88 sts]", "K1, p1 to end. [88 sts] Today's text"]
  (answer, to_undo) = each((0, 1), (1, 0))
  play(() => {
    (scene, bo) = (ann_knits(the_kep, 1), joined("bo"))
    (tab, bo_tab) = (scene.open(), bo.open_tab("/projects/{cast_on(bo, scene.pattern, small, 1)}"))
    scene.pattern.correct(rib, [medium], "K1, p1 to end.")
    wait(2s)
    tab.click("Row 2 done")
    expect scene.progress() == (1, 0) and choices(tab) == texts
    tab.click(texts[answer])
    tab.click("Cancel")
    expect scene.progress() == (1, 0) and choices(tab).is_empty()

    tab.click("Row 2 done")
    expect tab.count(css("[type=radio]:checked")) == 0
    tab.click("Save this row")
    expect scene.progress() == (1, 0)
    tab.click(texts[answer])
    tab.click("Save this row")
    expect scene.progress() == (2, to_undo)

    for row in 3..=4 { tab.click("Row {row} done") }
    expect scene.progress().0 == 4
    bo_tab.click("Row 2 done")
    expect bo_tab.is_visible("Row 3 done")
  })
}

test "Done offers each text once, even if the line is corrected back" with scenarios, test_tabs {
  texts: List<Text> = [
    "K2, p2 to end. [88 sts] Today's text",
    "K1, p1 to end. [88 sts]",
    "K3, p1 to end. [88 sts]",
  ]
  (answer, to_undo) = each((0, 0), (1, 1), (2, 1))
  play(() => {
    scene = ann_knits(the_kep, 1)
    for text in ["K1, p1 to end.", "K3, p1 to end.", "K2, p2 to end."] {
      scene.pattern.correct(rib, [medium], text)
    }

    tab = scene.open()
    tab.click("Row 2 done")
    expect choices(tab) == texts
    tab.click(texts[answer])
    tab.click("Save this row")
    expect scene.progress() == (2, to_undo)
  })
}

test "an answer stays with its text, if the row is corrected again while she's asked"
    with scenarios, test_tabs {
  play(() => {
    scene = ann_knits(the_kep, 1)
    scene.pattern.correct(rib, [medium], "K1, p1 to end.")
    tab = scene.open()
    tab.click("Row 2 done")
    tab.click("K1, p1 to end. [88 sts] Today's text")
    scene.pattern.correct(rib, [medium], "K3, p1 to end.")
    wait(2s)
    expect choices(tab)[1..] == ["K1, p1 to end. [88 sts]", "K3, p1 to end. [88 sts] Today's text"]
    tab.click("Save this row")
    expect scene.progress() == (2, 1)
  })
}

test "an answer isn't carried to another row, if a second device moves the counter"
    with scenarios, test_tabs {
  play(() => {
    scene = ann_knits(the_kep, 1)
    scene.pattern.correct(rib, [medium], "K1, p1 to end.")
    tab = scene.open()
    tab.click("Row 2 done")
    tab.click("K1, p1 to end. [88 sts] Today's text")
    scene.ann.send(moving(scene.ann, scene.project, 3))
    scene.pattern.correct(rib, [medium], "K3, p1 to end.")
    wait(2s)
    expect choices(tab).is_empty()
    tab.click("Row 4 done")
    expect choices(tab).size == 2 and tab.count(css("[type=radio]:checked")) == 0
  })
}

// ## Back a row

test "Back a row asks before it takes out a wrong row, or one that's left in"
    with scenarios, test_tabs {
  is_left_in = each(false, true)
  play(() => {
    scene = ann_knits(the_kep, 3)
    scene.pattern.correct(rib, [medium], "K1, p1 to end.")
    expect scene.progress() == (3, 2)
    tab = scene.open()
    tab.click("Back a row")
    expect scene.progress() == (2, 1)

    if is_left_in { tab.click("Leave it in") }
    before = scene.shown()
    tab.click("Back a row")
    expect scene.shown().knitted.size == 2 and tab.is_visible("Have you really taken out row 2?")
    tab.click("Cancel")
    expect scene.shown() == before

    tab.click("Back a row")
    tab.click("I've taken it out")
    expect scene.progress() == (1, 0)
  })
}

test "a row that turns wrong while Back a row is on its way isn't forgotten"
    with scenarios, test_tabs {
  play(() => {
    scene = ann_knits(the_kep, 2)
    tab = scene.open()
    tab.set_network(:late_request(2s))
    tab.click("Back a row")
    scene.pattern.correct(rib, [medium], "K1, p1 to end.")
    wait(6s)
    expect scene.progress() == (2, 1)
    expect tab.has_text(css("body"), "Row 2 has just been corrected.")
    tab.click("Back a row")
    expect tab.is_visible("Have you really taken out row 2?")
  })
}

test "agreeing about one row doesn't take out another, if a second device moves the counter"
    with scenarios, test_tabs {
  play(() => {
    scene = ann_knits(the_kep, 4)
    scene.pattern.correct(rib, [medium], "K1, p1 to end.")
    tab = scene.open()
    tab.click("Back a row")
    scene.ann.send(moving(scene.ann, scene.project, 2))
    wait(2s)
    tab.click("I've taken it out")
    expect tab.has_text(css("body"), "Your row was changed on another screen.")
    expect scene.progress() == (2, 1)
  })
}

// ## The correction form

// Ina's page, once she has given the Crown other words for S and L.
fn with_split_crown() -> BrowserTab {
  scene = ann_knits(the_kep, 0)
  tab = scene.pattern.open()
  tab.click("Correct Crown, line 1 for S, M, L")
  tab.type("Instruction", "K 8 (10), ssk.")
  tab.click("M")
  tab.click("Post correction")
  tab
}

fn crown_lines(tab: BrowserTab) -> List<Text> { written_lines(tab)[3..] }

test "the form offers only the sizes whose line she opened" with scenarios, test_tabs {
  play(() => {
    tab = with_split_crown()
    tab.click("Correct Crown, line 1 for S, L")
    expect choices(tab) == ["S", "L"]
    tab.click("Cancel")
    tab.click("Correct Crown, line 1 for M")
    expect choices(tab) == ["M"]
    tab.type("Instruction", "K 9, ssk.")
    tab.click("Post correction")
    expect crown_lines(tab) == ["K 8 (9, 10), ssk. [72 (80, 88) sts]"]
  })
}

test "she can untick one of them, and the other keeps its numbers" with scenarios, test_tabs {
  play(() => {
    tab = with_split_crown()
    tab.click("Correct Crown, line 1 for S, L")
    tab.click("S")
    tab.type("Instruction", "K 8 (10), skpo.")
    tab.click("Post correction")
    expect crown_lines(tab)
      == ["S: K 8, ssk. [72 sts]", "M: K 9, k2tog. [80 sts]", "L: K 10, skpo. [88 sts]"]
  })
}

test "numbers that she typed for S and L aren't sent to M, if she then ticks that instead"
    with scenarios, test_tabs {
  play(() => {
    scene = ann_knits(the_kep, 0)
    tab = scene.pattern.open()
    tab.click("Correct Crown, line 1 for S, M, L")
    tab.click("M")
    tab.type("Instruction", "K 8 (10), ssk.")
    for size in ["L", "M"] { tab.click(size) }
    tab.click("Post correction")
    expect scene.shown().guide.fixes.is_empty()

    tab.type("Instruction", "K 8 (9), ssk.")
    tab.click("Post correction")
    expect crown_lines(tab) == ["S, M: K 8 (9), ssk. [72 (80) sts]", "L: K 10, k2tog. [88 sts]"]
  })
}

// ## Near misses

const stray_numbers = [
  "K 10 [12, 14].",
  "K 3 (-, 4).",
  "K 10 (12 14).",
  "K 10, (12, 14).",
  "Work 10½ (11, 12) in.",
]

test "a near miss is saved, but the preview and Publish refuse its line and show the right way"
    with scenarios, test_tabs {
  set_time_limit(5m)  // The editor needs a real browser.
  var misses: List<(Int, Text, Text)> = [(3, "Knit. [80 sts] Purl. [80 sts]", "Knit. [96 sts]")]
  for name in ["Brim (4 times)", "Brim 4 Times", "Brim 4 (5, 6) times"] {
    misses.push((2, "# {name}", "# Brim [4 times]"))
  }

  for text in stray_numbers { misses.push((3, "{text} [80 sts]", "K 10 (12, 14)")) }
  play(() => {
    ina = designer("ina")
    id = ina.send(Server.drafts.add("Kep"))
    tab = ina.open_tab("/drafts/{id}")
    tab.type("Sizes", "S, M, L")
    for (line, text, right_way) in misses {
      lines = with_line(the_kep, line, text).lines
      tab.type("Lines", lines)
      tab.click("Save draft")
      expect ina.send(Server.drafts.one(id)).manuscript.lines == lines

      refusal = tab.texts(css("section .alert")).join("")
      expect refusal.starts_with("Line {line}: ") and refusal.contains(right_way)
      tab.click("Publish")
      tab.click("Publish it")
      expect tab.has_text(css("main form"), refusal)
      expect ina.send(Server.patterns.list()).is_empty()
    }
  })
}

test "a near miss is refused as a correction, and no knitter is told" with scenarios {
  play(() => {
    scene = ann_knits(the_kep, 3)
    before = scene.shown()
    for text in stray_numbers {
      expect scene.pattern.correct(rib, [medium], text) fails e
        and e.message.contains("K 10 (12, 14)")
    }

    for text in ["Knit. [80 sts] Purl.", "Purl. [88 sts]"] {
      expect scene.pattern.correct(rib, [medium], text) fails e
        and e.message.contains("one stitch count")
    }

    expect scene.shown() == before
  })
}

test "fair names and instructions are still published" with scenarios {
  play(() => {
    ina = designer("ina")
    for (heading, name, repeats) in [
      ("# Old Times", "Old Times", 1),
      ("# Chart 2 [4 times]", "Chart 2", 4),
    ] {
      sheet = publish(ina, with_line(the_kep, 2, heading)).sheet()
      expect sheet.grades.all(
        grade => grade.blocks[1].name == name and grade.blocks[1].repeats == repeats
      )
    }

    for text in ["K2 (k1, p1) 3 times.", "K2 [k1, p1] 3 times.", "Work 10 cm (4 in)."] {
      sheet = publish(ina, with_line(the_kep, 3, "{text} [80 sts]")).sheet()
      expect sheet.wordings(rib).all(wording => wording?.text == text)
    }

    sheet = publish(ina, with_line(the_kep, 3, "Work 10.5 (11, 12) in. [80 sts]")).sheet()
    expect sheet.wording(medium, rib)?.text == "Work 11 in."
  })
}

// Adds the first admin, with a pattern of hers that today's rules wouldn't publish.
fn save_older_pattern() {
  block = Block {
    name: "Brim (4 times)",
    repeats: 1,
    lines: [says("K 10 [12, 14].", stitches: 80)],
  }

  sheet = Sheet { grades: ["S", "M", "L"].map(name => Grade { name, blocks: [block] }) }
  with saved_state.Store = database.open(state.store_options) {
    members.add_admin_from_env_with(
      "ADMIN_EMAIL",
      "ADMIN_PASSWORD",
      database,
      Role.admin.rank(),
      (draft, admin) => {
        draft.state.names.insert(admin.id, "Admin")
        draft.state.patterns.insert("older", Pattern {
          designer_id: admin.id,
          details: Details { title: "Kep" },
          sheet,
          published_at: Moment.epoch(),
        })
      },
    )
  }
}

fn serve_older_pattern() -> u8 {
  save_older_pattern() catch _ { panic("the pattern wasn't saved") }
  serve()
}

test "a pattern that was published with near misses can be knitted and corrected"
    with scenarios, test_tabs {
  play_on(serve_older_pattern, () => {
    tab = joined("ann").open_tab("/patterns/older")
    tab.type("Your size", "M (1 row)")
    tab.click("Cast on")
    expect counter(tab).starts_with("Row 1 of 1 | Brim (4 times) | K 10 [12, 14].")
    tab.click("Row 1 done")
    expect counter(tab).starts_with("Off the needles")

    editor = signed_in("admin").open_tab("/patterns/older")
    editor.click("Correct Brim (4 times), line 1 for S, M, L")
    editor.type("Instruction", "K 10 (12, 14).")
    editor.click("Post correction")
    wait(2s)
    expect tab.texts(css(".now")) == ["K 12. [80 sts]"]
  })
}
