import calls
import test_tabs { css }
import server/scenarios { anonymous, wait }
import ../share/details
import ../share/samples {
  crown, first_row, knit, large, manuscript_of, medium, rib, small, the_hat,
}
import ./account { joined, signed_in }
import ./main { play }
import ./scene { ann_knits, cast_on, designer, publish }
import ./screen { badges, cards, choices, column, counter, type_row, verdict }

test "a correction for other sizes changes nothing that a project is sent" with scenarios {
  play(() => {
    scene = ann_knits(the_hat, 5)
    before = scene.shown()
    scene.pattern.correct(rib, [small, large], "K1, p1 to end.")
    expect scene.shown() == before
    scene.pattern.correct(rib, [small, medium, large], "K3 (2, 3), p2 to end.")
    expect scene.shown() == before
  })
}

test "a size, a row or an edition that doesn't exist is refused" with scenarios {
  play(() => {
    scene = ann_knits(the_hat, 9)
    (ann, seen) = (scene.ann, Seen.of(scene.shown().position))
    for (size, row, edition) in [(-1, -1, -1), (3, 10, 1)] {
      expect ann.send(Server.projects.start(scene.pattern.id, size)) fails e
        and e.message == "Choose one of this pattern's sizes."
      expect ann.send(Server.projects.move_to(seen, row, 0)) fails e
        and e.message == "Enter a row from 0 to 9."
      expect ann.send(Server.projects.move_to(seen, 9, edition)) fails e and e.kind is :invalid
    }

    expect ann.send(Server.projects.start("kep", 0)) fails e and e.kind is :not_found
  })
}

test "nobody else can read or change a project, whatever their role" with scenarios {
  play(() => {
    scene = ann_knits(the_hat, 5)
    seen = Seen.of(scene.shown().position)
    expect anonymous().send(Server.projects.one(scene.project)) fails e and e.kind is :signed_out
    for other in [joined("bo"), scene.ina, signed_in("admin")] {
      expect other.send(Server.projects.one(scene.project)) fails e and e.kind is :not_found
      expect other.send(Server.projects.set_left_in(seen, 0, true)) fails e and e.kind is :not_found
      expect other.send(Server.projects.list()).is_empty()
      expect other.send(Server.projects.remove(seen)) fails e and e.kind is :not_found
      noting = Server.projects.save_notes(scene.project, Edit.of(Notes {}, Notes { label: "Mine" }))
      expect other.send(noting) fails e and e.kind is :not_found
      expect other.send(Server.projects.move_to(seen, 0, 0)) fails e and e.kind is :not_found
      expect other.send(Server.projects.back_a_row(seen, true)) fails e and e.kind is :not_found
    }
  })
}

test "a knitter has up to 100 projects" with scenarios {
  play(() => {
    scene = ann_knits(the_hat, 0)
    starting = Server.projects.start(scene.pattern.id, small)
    for _ in 0..99 { _ = scene.ann.send(starting) }
    expect scene.ann.send(starting) fails e and e.message.starts_with("You have 100 projects.")
    _ = scene.ina.send(starting)
  })
}

// ## Through the page

test "a knitter picks a size, and counts rows to the end" with scenarios, test_tabs {
  play(() => {
    tab = joined("ann").open_tab("/patterns/{publish(designer("ina"), the_hat).id}")
    tab.type("Your size", "L (12 rows)")
    tab.click("Cast on")
    expect counter(tab) == "Row 1 of 12 | Start | Cast on 96. | 96 stitches at the end of this row"
    expect tab.is_disabled("Back a row")
    for row in 1..=4 { tab.click("Row {row} done") }
    tab.click("Back a row")
    expect counter(tab).starts_with("Row 4 of 12 | Brim, 2 of 4 | K2, p2 to end.")

    type_row(tab, 13)
    tab.click("Save my row")
    expect tab.is_visible("Enter a row from 0 to 12.")
    tab.type("Last row finished", "12")
    tab.click("Save my row")
    expect counter(tab).starts_with("Off the needles")
  })
}

test "a row that's corrected while it's being knitted counts as whichever text was used"
    with scenarios, test_tabs {
  (text, to_undo) =
    each(("K1, p1 to end. [88 sts] Today's text", 0), ("K2, p2 to end. [88 sts]", 1))
  play(() => {
    scene = ann_knits(the_hat, 1)
    tab = scene.open()
    scene.pattern.correct(rib, [medium], "K1, p1 to end.")
    wait(2s)
    expect counter(tab).contains("K1, p1 to end.")
    tab.reload()
    expect tab.texts(css(".earlier b")) == ["K2, p2 to end. [88 sts]"]
    tab.click("Row 2 done")
    tab.click(text)
    tab.click("Save this row")
    expect scene.rows_to_undo() == to_undo
    tab.click("Row 3 done")
    expect tab.count(css(".earlier")) == 0
  })
}

test "a knitter who saves the row that they're at can still say that they used the old text"
    with scenarios, test_tabs {
  play(() => {
    scene = ann_knits(the_hat, 1)
    scene.pattern.correct(rib, [medium], "K1, p1 to end.")
    tab = scene.open()
    type_row(tab, 1)
    tab.click("Save my row")
    tab.click("Row 2 done")
    tab.click("K2, p2 to end. [88 sts]")
    tab.click("Save this row")
    expect scene.rows_to_undo() == 1
  })
}

test "someone who jumps over corrected rows has to say which text they knitted"
    with scenarios, test_tabs {
  (choice, to_undo) = each(("first published", 7), ("once row 2 was", 1), ("reads now", 0))
  play(() => {
    scene = ann_knits(the_hat, 0)
    scene.pattern.correct(rib, [medium], "K1, p1 to end.")
    scene.pattern.correct(crown, [medium], "*K 9, ssk* to end.")
    tab = scene.open()
    type_row(tab, 1)
    expect tab.count(css("[type=radio]")) == 0
    tab.type("Last row finished", "8")
    tab.click("Save my row")
    expect scene.shown().knitted.is_empty()

    tab.click(choices(tab).filter(label => label.contains(choice))[0])
    tab.click("Save my row")
    expect scene.shown().knitted.size == 8 and scene.rows_to_undo() == to_undo
  })
}

test "two corrections to a row in one minute can be told apart" with scenarios, test_tabs {
  play(() => {
    scene = ann_knits(the_hat, 0)
    for text in ["K1, p11 to end.", "K1, p1 to end."] { scene.pattern.correct(rib, [medium], text) }
    scene.pattern.correct(crown, [medium], "*K 9, ssk* to end.")
    tab = scene.open()
    type_row(tab, 8)
    expect choices(tab)[1..3] == [
      "As it read once row 2 was corrected to “K1, p11 to end. [88 sts]”, on Mar 1, 2027, 9:00 AM",
      "As it read once row 2 was corrected to “K1, p1 to end. [88 sts]”, on Mar 1, 2027, 9:00 AM",
    ]
  })
}

test "a knitter who answers, and then types a row past another correction, is asked again"
    with scenarios, test_tabs {
  play(() => {
    scene = ann_knits(the_hat, 0)
    scene.pattern.correct(rib, [medium], "K1, p1 to end.")
    scene.pattern.correct(crown, [medium], "*K 9, ssk* to end.")
    tab = scene.open()
    type_row(tab, 3)
    tab.click("As it reads now, with every correction")
    tab.type("Last row finished", "8")
    tab.click("Save my row")
    expect scene.rows_to_undo() == 0 and scene.shown().knitted.is_empty()

    tab.click("As it reads now, with every correction")
    tab.click("Save my row")
    expect scene.rows_to_undo() == 0 and scene.shown().knitted.size == 8
  })
}

// ## The board

test "each knitter sees just their size's corrections, with their own rows and counts"
    with scenarios, test_tabs {
  play(() => {
    scene = ann_knits(the_hat, 5)
    (bo, cy) = (joined("bo"), joined("cy"))
    bo_tab = bo.open_tab("/projects/{cast_on(bo, scene.pattern, large, 11)}")
    cy_tab = cy.open_tab("/projects/{cast_on(cy, scene.pattern, small, 7)}")
    tab = scene.open()
    scene.pattern.correct(crown, [medium, large], "*K 8 (9, 10), ssk* to end.")
    scene.pattern.correct(knit, [medium, large], "Purl.")
    wait(2s)

    expect verdict(tab) == "Undo 3 rows"
    expect tab.is_visible("You knitted row 3 from the wrong text. Take out rows 3 to 5.")
    expect cards(tab, "passed") == "Rows 3, 5 and 7 | 3 rows to undo"
    expect cards(tab, "ahead") == "Row 8 | Next at row 8"
    expect tab.texts(css(".now")) == ["Purl. [88 sts]", "*K 9, ssk* to end. [80 sts]"]
    expect tab.texts(css("del")) == ["Knit", "k2tog"]
    expect tab.is_visible(
      "You knitted row 3 from the earlier text. This line comes again at row 7."
    )

    expect verdict(bo_tab) == "Undo 9 rows" and cards(bo_tab, "ahead") == ""
    expect cards(bo_tab, "passed") == "Rows 3, 5, 7 and 9 | 9 rows to undo | Row 11 | 1 row to undo"
    expect verdict(cy_tab) == "" and cy_tab.is_visible("No corrections for size S")
  })
}

test "someone who casts on after a correction is given just the new text"
    with scenarios, test_tabs {
  play(() => {
    scene = ann_knits(the_hat, 0)
    scene.pattern.correct(first_row, [medium], "Cast on 88 loosely.")
    tab = scene.ann.open_tab(
      "/projects/{scene.ann.send(Server.projects.start(scene.pattern.id, medium))}"
    )
    expect counter(tab).contains("Cast on 88 loosely.") and tab.count(css(".earlier")) == 0
    tab.click("Row 1 done")
    expect verdict(tab) == "" and cards(tab, "passed") == "Row 1 | Knitted as corrected"
  })
}

test "undoing the rows and knitting them again clears a correction" with scenarios, test_tabs {
  play(() => {
    scene = ann_knits(the_hat, 5)
    scene.pattern.correct(rib, [medium], "K1, p1 to end.")
    tab = scene.open()
    tab.click(css(".verdict button", text: "I've undone 4 rows"))
    tab.click("Move my counter back")
    expect counter(tab).starts_with("Row 2 of 9 | Brim, 1 of 3 | K1, p1 to end.")
    expect verdict(tab) == "" and cards(tab, "ahead") == "Rows 2, 4 and 6 | This row"
    for row in 2..=6 { tab.click("Row {row} done") }
    expect verdict(tab) == "" and cards(tab, "passed") == "Rows 2, 4 and 6 | Knitted as corrected"
  })
}

test "a knitter leaves one error in, puts another right, and thinks again"
    with scenarios, test_tabs {
  play(() => {
    scene = ann_knits(the_hat, 9)
    scene.pattern.correct(rib, [medium], "K1, p1 to end.")
    scene.pattern.correct(crown, [medium], "*K 9, ssk* to end.")
    tab = scene.open()
    expect verdict(tab) == "Undo 8 rows"
    tab.click(css("h2 + .correction button", text: "Leave it in"))
    expect verdict(tab) == "Undo 2 rows"
    tab.click(css(".correction button", text: "I've undone 2 rows"))
    tab.click("Move my counter back")
    expect verdict(tab) == "" and cards(tab, "passed") == "Rows 2, 4 and 6 | Left in, 6 rows back"
    expect column(tab, 5).starts_with("Done | Left in | Done | Left in")
    tab.click("Count it again")
    expect verdict(tab) == "Undo 6 rows"
  })
}

test "a knitter who left a line in is asked again, until it's corrected back"
    with scenarios, test_tabs {
  play(() => {
    scene = ann_knits(the_hat, 5)
    scene.pattern.correct(rib, [medium], "K1, p1 to end.")
    tab = scene.open()
    tab.click("Leave it in")
    scene.pattern.correct(rib, [medium], "K3, p1 to end.")
    wait(2s)
    expect verdict(tab) == "Undo 4 rows"
    scene.pattern.correct(rib, [medium], "K1, p1 to end.")
    wait(2s)
    expect verdict(tab) == "" and cards(tab, "passed") == "Rows 2, 4 and 6 | Left in, 4 rows back"
  })
}

test "leaving a correction in can't wave away a newer one that hasn't been read" with scenarios {
  play(() => {
    scene = ann_knits(the_hat, 5)
    scene.pattern.correct(rib, [medium], "K1, p1 to end.")
    scene.pattern.correct(rib, [medium], "K3, p1 to end.")
    leaving = Server.projects.set_left_in(Seen.of(scene.shown().position), 0, true)
    expect scene.ann.send(leaving) fails e and e.message.contains("corrected again")
    expect scene.rows_to_undo() == 4
  })
}

test "the strip and the table mark every corrected pass, and the rows to undo"
    with scenarios, test_tabs {
  play(() => {
    scene = ann_knits(the_hat, 6)
    scene.pattern.correct(knit, [medium], "Purl.")
    tab = scene.open()
    expect tab.texts(css("figcaption span"))
      == ["2 to keep", "4 to undo", "3 to go", "Corrected row"]
    expect tab.attribute(css("rect.ahead"), "width") == "9"
    expect tab.attribute(css("rect.kept"), "width") == "2"
    expect tab.attribute(css("rect.undo"), "x") == "2"
      and tab.attribute(css("rect.undo"), "width") == "4"
    expect tab.attribute(css("path.pins"), "d") == "M2.5 0v6M4.5 0v6M6.5 0v6"
    expect column(tab, 2)
      == "Cast on 88. | "
        + "K2, p2 to end. | Purl. Corrected | ".repeat(3)
        + "*K 9, k2tog* to end. | Draw up."
    expect column(tab, 5).starts_with("Done | Done | Wrong | To undo | Wrong | To undo | Up next")
  })
}

test "the table turns its page as the knitter does" with scenarios, test_tabs {
  play(() => {
    lines = "# Body [60 times]\nKnit. [40 sts]"
    scarf = publish(designer("ina"), manuscript_of("Scarf", lines, sizes: "Long"))

    ann = joined("ann")
    tab = ann.open_tab("/projects/{cast_on(ann, scarf, 0, 49)}")
    expect column(tab, 1).starts_with("26 | 27")
    tab.click("Row 50 done")
    expect column(tab, 1).starts_with("51 | 52")
  })
}

// ## The list of projects

test "each project has its own figures, and one with rows to undo comes first"
    with scenarios, test_tabs {
  play(() => {
    scene = ann_knits(the_hat, 5)
    for (size, rows_done) in [(large, 1), (small, 2), (small, 7)] {
      _ = cast_on(scene.ann, scene.pattern, size, rows_done)
    }

    scene.pattern.correct(rib, [medium, large], "K1, p1 to end.")
    scene.pattern.correct(crown, [medium, large], "Decrease.")
    tab = scene.ann.open_tab("/")
    expect tab.texts(css(".tile .muted, .tile .badge")) == [
      "Size M · 5 of 9 rows", "4 rows to undo", "1 correction ahead",
      "Size S · 2 of 7 rows", "All clear",
      "Size L · 1 of 12 rows", "2 corrections ahead",
      "Size S · 7 of 7 rows", "Finished",
    ]
    expect tab.attribute(css(".tile:first-child .strip"), "aria-label")
      == "5 of 9 rows knitted, 4 to undo"
  })
}

test "a line that's left in is still ahead until its last pass" with scenarios, test_tabs {
  (rows_done, badge) = each((3, "1 correction ahead"), (6, "All clear"))
  play(() => {
    scene = ann_knits(the_hat, rows_done)
    scene.pattern.correct(rib, [medium], "K1, p1 to end.")
    tab = scene.open()
    tab.click("Leave it in")
    tab.click("Your knitting")
    expect badges(tab) == [Text(badge)]
  })
}

test "a knitter labels a project, and later removes it" with scenarios, test_tabs {
  play(() => {
    tab = ann_knits(the_hat, 5).open()
    tab.click("Project menu")
    tab.click("Label and notes")
    tab.type("Label", "For Magnie")
    tab.type("Yarn, needles and changes of your own", "3 mm needles")
    tab.click("Save notes")
    expect tab.is_visible("3 mm needles")
    tab.click("Your knitting")
    expect tab.is_visible("For Magnie · Size M · 5 of 9 rows")

    tab.click("Hat")
    tab.click("Project menu")
    tab.click("Remove this project")
    tab.click("Remove it")
    expect tab.is_visible("Nothing on your needles yet")
  })
}
