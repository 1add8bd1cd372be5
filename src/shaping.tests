// Stitch counts that are written as changes, and run on through the Sleeve's shaping.
import calls { Edit }
import tasks
import test_tabs { BrowserTab, css }
import server/scenarios { wait }
import ../share/samples {
  all_sizes, first_row, increase_row, large, medium, plain_row, small, the_sleeve, top, with_line,
}
import ./account { joined }
import ./drafts
import ./main { play }
import ./patterns
import ./projects
import ./scene { ann_knits, cast_on, designer, publish, TestPattern }
import ./screen { choices, column, counts, written_lines }

const published_totals: List<List<Int>> = [
  [40, 42, 42, 44, 44, 46, 46, 26, 6, 0],
  [44, 46, 46, 48, 48, 50, 50, 52, 52, 30, 8, 0],
  [48, 50, 50, 52, 52, 54, 54, 56, 56, 58, 58, 59, 60, 36, 12, 0],
]

fn as_column(numbers: [Int]) -> Text { numbers.map(number => "{number}").join(" | ") }

// ## Writing it

test "each size's totals run on, in the tables and on the counter" with scenarios, test_tabs {
  play(() => {
    scene = ann_knits(the_sleeve, 7)
    tab = scene.open()
    expect column(tab, 3) == as_column(published_totals[medium])
    for (row, said) in [
      (8, "52 stitches at the end of this row (2 more)"),
      (9, "52 stitches at the end of this row"),
      (10, "30 stitches at the end of this row (22 fewer)"),
      (11, "8 stitches at the end of this row (22 fewer)"),
      (12, "0 stitches at the end of this row"),
    ] {
      expect counts(tab) == said
      tab.click("Row {row} done")
    }

    tab.visit("/patterns/{scene.pattern.id}?show=rows")
    for size, name in ["S", "M", "L"] {
      tab.click(name)
      expect column(tab, 3) == as_column(published_totals[size])
    }
  })
}

test "a copy keeps changes as changes" with scenarios {
  play(() => {
    scene = ann_knits(the_sleeve, 0)
    draft = scene.pattern.copy_to_draft()
    (id, copied) = (draft.id, draft.manuscript)
    expect copied.lines.contains("Decrease evenly. [-20 (22, 24) sts]")
    _ = scene.ina.send(Server.drafts.publish(id, Edit.of(copied, copied)))
    expect TestPattern { user: scene.ina, id }.totals() == published_totals
  })
}

test "any minus will do, and a change of zero has no sign of its own" with scenarios, test_tabs {
  play(() => {
    scene = ann_knits(the_sleeve, 0)
    for minus in ["−", "–", "- "] {
      typed = with_line(the_sleeve, 8, "Decrease evenly. [{minus}20 (22, 24) sts]")
      expect publish(scene.ina, typed).totals() == published_totals
    }

    line = "Decrease evenly. [-20 (0, 24) sts]"
    uneven = publish(scene.ina, with_line(the_sleeve, 8, line))
    expect uneven.totals()[medium][9..11] == [52, 52]
    expect top_lines(uneven.as_user(scene.ann).open()) == [Text(line)]

    expect scene.pattern.correct(plain_row, all_sizes, "Knit.", "-0") fails e
      and e.message.starts_with("That wouldn't change the line")
  })
}

test "a stray sign or a change inside an instruction is refused, in a draft or a correction"
    with scenarios {
  play(() => {
    scene = ann_knits(the_sleeve, 0)
    var misses: List<(Text, Text, Text)> = [("Knit. [+2 sts] Purl.", "+0", "Knit. [96 sts]")]
    misses.push(("Knit. [−2 (3, 4) sts]", "+0", "Knit. [96 sts]"))
    for count in ["+2 (+2, +4)", "2 (-2, 4)", "+-2", "--2", "2+", "-2 (2, –4)", "+"] {
      misses.push(("Knit.", count, "[-8 (9, 10) sts]"))
    }

    for (text, count, right_way) in misses {
      expect publish(scene.ina, with_line(the_sleeve, 4, "{text} [{count} sts]")) fails e
        and e.message.starts_with("Line 4: ")
        and e.message.contains(right_way)
      expect scene.pattern.correct(plain_row, [small], text, count) fails e
        and e.message.contains(right_way)
    }
  })
}

// ## Limits

test "a draft with a total outside the limits is saved, but the preview and Publish refuse it"
    with scenarios, test_tabs {
  set_time_limit(5m)  // The editor needs a real browser.
  (line, text, over, within, refusal) = each(
    (8, "Decrease evenly. [-N (22, 24) sts]", "24", "23", "Line 8: In size S, row 9 would"),
    (1, "Cast on. [40 (44, N) sts]", "9988", "9987", "Line 6: In size L, row 13 would"),
  )
  play(() => {
    ina = designer("ina")
    id = ina.send(Server.drafts.add("Sleeve"))
    tab = ina.open_tab("/drafts/{id}")
    expect tab.has_text(css(".help"), "[+2 sts]") and tab.has_text(css(".help"), "[-8 (9, 10) sts]")

    lines = with_line(the_sleeve, line, text.replace("N", over)).lines
    tab.type("Sizes", "S, M, L")
    tab.type("Lines", lines)
    tab.click("Save draft")
    expect ina.send(Server.drafts.one(id)).manuscript.lines == lines
    expect tab.has_text(css("section .alert"), refusal)
    tab.click("Publish")
    tab.click("Publish it")
    expect tab.has_text(css("main form"), refusal) and ina.send(Server.patterns.list()).is_empty()

    tab.type("Lines", with_line(the_sleeve, line, text.replace("N", within)).lines)
    tab.click("Publish")
    tab.click("Publish it")
    expect tab.address() == "/patterns/{id}"
  })
}

test "a correction that takes a later row outside the limits is refused for every size"
    with scenarios, test_tabs {
  play(() => {
    scene = ann_knits(the_sleeve, 0)
    tab = scene.pattern.open()
    tab.click("Correct Start, line 1 for S, M, L")
    for (count, refusal) in [
      ("33 (46, 50)", "Top, line 1: In size S, row 9 would end with -1 stitches."),
      ("42 (46, 9988)", "Gusset, line 1: In size L, row 13 would end with 10,000 stitches."),
    ] {
      tab.type("Stitch count", count)
      expect tab.has_text(css("form .alert.warning"), refusal)
      tab.click("Post correction")
      expect scene.pattern.correct(first_row, all_sizes, "Cast on.", count) fails e
        and e.message.starts_with(refusal)
      expect scene.pattern.sheet().corrections.is_empty()
    }

    tab.type("Stitch count", "34 (46, 50)")
    tab.click("Post correction")
    expect scene.pattern.totals().map(rows => rows[8]) == [0, 54, 58]
  })
}

test "of two corrections that together leave too few stitches, one is refused" with scenarios {
  play(() => {
    scene = ann_knits(the_sleeve, 0)
    postings = [
      scene.pattern.correcting(first_row, [small], "Cast on.", "34"),
      scene.pattern.correcting(top, [small], "Decrease evenly.", "-23"),
    ]
    replies = simulate(only: [], () => tasks.map_index(2, i => scene.ina.post_call(postings[i])))
    expect replies.count(reply => reply.status() == 200) == 1
    expect replies.count(reply => reply.contains("In size S, row 9")) == 1
    expect scene.pattern.totals()[small][8] == 0
  })
}

// ## Corrections, and the knitter's own count

const own = "Going by the text that you knitted from, you"

test "a corrected change moves later totals, and the counter also gives the knitter's own"
    with scenarios, test_tabs {
  is_left_in = each(false, true)
  play(() => {
    (scene, bo) = (ann_knits(the_sleeve, 5), joined("bo"))
    bos = Server.projects.one(cast_on(bo, scene.pattern, small, 5))
    before = bo.send(bos)
    scene.pattern.correct(increase_row, [medium], "M2, knit to end, m2.", "+4")
    expect bo.send(bos) == before

    tab = scene.open()
    expect column(tab, 3) == as_column([44, 48, 48, 52, 52, 56, 56, 60, 60, 38, 16, 0])
    expect tab.texts(css(".correction .now")) == ["M2, knit to end, m2. [+4 sts]"]
    expect tab.is_visible("Undo 4 rows")
    expect counts(tab) == "56 stitches at the end of this row (4 more) | {own}'ll have 52 stitches."

    if is_left_in {
      tab.click("Leave it in")

      // Row 6 knits the corrected line, so Done asks about it.
      for press in ["Row 6 done", "M2, knit to end, m2. [+4 sts] Today's text", "Save this row"] {
        tab.click(press)
      }

      for row in 7..=9 { tab.click("Row {row} done") }
      expect counts(tab)
        == "38 stitches at the end of this row (22 fewer) | {own}'ll have 34 stitches."
      for row in 10..=11 { tab.click("Row {row} done") }
      expect counts(tab) == "0 stitches at the end of this row"
    } else {
      tab.click(css(".verdict button"))
      tab.click("Move my counter back")
      expect counts(tab) == "48 stitches at the end of this row (4 more)"
    }
  })
}

test "a row whose total has only moved gets no card, mark, warning or question"
    with scenarios, test_tabs {
  play(() => {
    scene = ann_knits(the_sleeve, 4)
    tab = scene.open()
    scene.pattern.correct(first_row, [medium], "Cast on.", "46")
    wait(2s)
    expect tab.texts(css(".correction h3")) == ["Row 1"] and tab.is_visible("Undo 4 rows")
    expect column(tab, 2).starts_with("Cast on. Corrected") and tab.count(css("td .badge")) == 1

    tab.click("Leave it in")
    expect scene.rows_to_undo() == 0 and tab.count(css(".verdict, .earlier")) == 0
    expect counts(tab) == "50 stitches at the end of this row | {own}'ll have 48 stitches."
    tab.click("Row 5 done")
    expect scene.shown().knitted.size == 5
    tab.click("Back a row")
    expect scene.shown().knitted.size == 4
  })
}

test "Done quotes changes as written, and the counter says if her stitches run out"
    with scenarios, test_tabs {
  texts: List<Text> = ["Decrease evenly. [-22 sts]", "Decrease evenly. [-30 sts] Today's text"]
  (answer, ending, to_undo) =
    each((0, "'ll have 0 stitches.", 1), (1, " haven't enough stitches.", 0))
  play(() => {
    scene = ann_knits(the_sleeve, 9)
    scene.pattern.correct(first_row, [medium], "Cast on.", "60")
    tab = scene.open()
    tab.click("Leave it in")
    scene.pattern.correct(top, [medium], "Decrease evenly.", "-30")
    wait(2s)
    expect counts(tab)
      == "38 stitches at the end of this row (30 fewer) | {own}'ll have 22 stitches."

    tab.click("Row 10 done")
    expect choices(tab) == texts
    tab.click(texts[answer])
    tab.click("Save this row")
    expect counts(tab) == "8 stitches at the end of this row (30 fewer) | {own}{ending}"
    expect scene.rows_to_undo() == to_undo
  })
}

test "swapping a change for a total is a correction, even if no total moves" with scenarios {
  play(() => {
    scene = ann_knits(the_sleeve, 3)
    scene.pattern.correct(first_row, [medium], "Cast on.", "+44")
    expect scene.pattern.totals() == published_totals and scene.rows_to_undo() == 3
  })
}

// ## Sizes that part

fn top_lines(tab: BrowserTab) -> List<Text> {
  written_lines(tab).filter(line => line.contains("Decrease"))
}

test "a size with a total or a gain parts from those with a loss, and each keeps its count"
    with scenarios, test_tabs {
  (count, in_medium) = each(("8", [8, 8]), ("+8", [60, 68]))
  play(() => {
    scene = ann_knits(the_sleeve, 0)
    tab = scene.pattern.open()
    tab.click("Correct Top, line 1 for S, M, L")
    expect tab.value("Stitch count") == "-20 (22, 24)"
    for size in ["S", "L"] { tab.click(size) }
    tab.type("Stitch count", count)
    tab.click("Post correction")
    parted = scene.pattern.totals()
    expect parted[medium][9..11] == in_medium
    expect top_lines(tab)
      == ["S, L: Decrease evenly. [-20 (24) sts]", "M: Decrease evenly. [{count} sts]"]

    copied = scene.pattern.copy_to_draft().manuscript
    expect copied.lines.contains("{top_lines(tab).join(" / ")} <- WRITE ONE LINE")

    for sizes in ["S, L", "M"] {
      tab.click("Correct Top, line 1 for {sizes}")
      tab.type("Instruction", "Decrease.")
      tab.click("Post correction")
    }

    expect top_lines(tab) == ["S, L: Decrease. [-20 (24) sts]", "M: Decrease. [{count} sts]"]
    expect scene.pattern.totals() == parted
  })
}

test "a line can be corrected when it has parted only from sizes that skip it"
    with scenarios, test_tabs {
  play(() => {
    scene = ann_knits(the_sleeve, 0)
    tab = scene.pattern.open()
    for (field, typed) in [("Stitch count", "60"), ("Instruction", "Increase.")] {
      tab.click("Correct Gusset, line 1 for L")
      tab.type(field, typed)
      tab.click("Post correction")
    }

    expect written_lines(tab)[3] == "L: Increase. [60 sts]"
  })
}

test "words that she left unposted for one size don't bring its count to another's form"
    with scenarios, test_tabs {
  is_reloaded = each(false, true)
  play(() => {
    scene = ann_knits(the_sleeve, 0)
    scene.pattern.correct(top, [medium], "Decrease evenly.", "8")
    scene.pattern.correct(top, [large], "Decrease evenly.", "+2")
    before = scene.pattern.totals()
    tab = scene.pattern.open()
    tab.set_allowed(:dialogs, true)
    tab.click("Correct Top, line 1 for S")
    tab.type("Instruction", "Decrease.")
    wait(2s)
    if is_reloaded { tab.reload() } else { tab.click("Cancel") }

    tab.click("Correct Top, line 1 for M")
    tab.type("Instruction", "Decrease to 8.")
    tab.click("Post correction")
    expect top_lines(tab)[1] == "M: Decrease to 8. [8 sts]" and scene.pattern.totals() == before
  })
}
