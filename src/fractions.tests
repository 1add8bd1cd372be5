// The owner's worked cases, in which a list of sizes' numbers begins partway through a number.
import test_tabs { css }
import server/scenarios
import ../share/samples { all_sizes, first_row, large, manuscript_of, medium, small, the_sleeve }
import ./drafts
import ./main { play }
import ./patterns
import ./scene { ann_knits, designer, publish }
import ./screen { written_lines }

const split_numbers = [
  "Rib for 2 1/2 (3, 4) in.",
  "Rib for 10,5 (11, 12) cm.",
  "Rib for .5 (1, 2) in.",
  "Wind 1,000 (950, 900) m.",
  "K2,10 (12, 14) times.",
]

fn gives_advice(refusal: Str) -> Bool {
  refusal.contains("2.5") and refusal.contains("add a space")
}

test "a split first number is saved, but the preview and Publish refuse its line"
    with scenarios, test_tabs {
  set_time_limit(5m)  // The editor needs a real browser.
  play(() => {
    ina = designer("ina")
    id = ina.send(Server.drafts.add("Cuff"))
    tab = ina.open_tab("/drafts/{id}")
    tab.type("Sizes", "S, M, L")
    for text in split_numbers {
      tab.type("Lines", "{text} [40 sts]")
      tab.click("Save draft")
      expect ina.send(Server.drafts.one(id)).manuscript.lines == "{text} [40 sts]"

      refusal = tab.texts(css("section .alert")).join("")
      expect refusal.starts_with("Line 1: ") and gives_advice(refusal)
      tab.click("Publish")
      tab.click("Publish it")
      expect tab.has_text(css("main form"), refusal)
      expect ina.send(Server.patterns.list()).is_empty()
    }
  })
}

test "a split first number is refused as a correction or a rewording" with scenarios {
  is_rewording = each(false, true)
  play(() => {
    scene = ann_knits(the_sleeve, 9)
    for text in split_numbers {
      posting = scene.pattern.correcting(first_row, all_sizes, text, "40 (44, 48)", is_rewording)
      expect scene.ina.send(posting) fails e and gives_advice(e.message)
    }

    expect scene.pattern.sheet().corrections.is_empty()
  })
}

test "a whole first number is still published, and so is a fraction with no list" with scenarios {
  play(() => {
    ina = designer("ina")
    for (text, in_medium) in [
      ("Rib for 2.5 (3, 4) in.", "Rib for 3 in."),
      ("K2, 10 (12, 14) times.", "K2, 12 times."),
      ("Work 2/2 rib over 10 (12, 14) sts.", "Work 2/2 rib over 12 sts."),
      ("Rep rows 1-4 (6, 8).", "Rep rows 1-6."),
      ("Rib for 2 1/2 in.", "Rib for 2 1/2 in."),
    ] {
      sheet = publish(ina, manuscript_of("Cuff", "{text} [40 sts]")).sheet()
      expect sheet.wording(medium, first_row)?.text == in_medium
    }
  })
}

test "fractions that she gave to one size at a time are shown whole" with scenarios, test_tabs {
  play(() => {
    scene = ann_knits(the_sleeve, 0)
    scene.pattern.correct(first_row, [small, large], "Rib for 2 1/2 in.", "40 (48)")
    scene.pattern.correct(first_row, [medium], "Rib for 2 1/4 in.", "44")
    tab = scene.pattern.open()
    expect written_lines(tab)[..2]
      == ["S, L: Rib for 2 1/2 in. [40 (48) sts]", "M: Rib for 2 1/4 in. [44 sts]"]

    // The form starts with a text that it accepts.
    tab.click("Correct Start, line 1 for M")
    tab.type("Stitch count", "46")
    tab.click("Post correction")
    expect written_lines(tab)[1] == "M: Rib for 2 1/4 in. [46 sts]"

    scene.pattern.correct(first_row, all_sizes, "Rib.", "40 (46, 48)")
    tab.visit("/patterns/{scene.pattern.id}?show=corrections")
    expect tab.texts(css(".correction:first-child del"))
      == ["for 2 1/2 in", "Rib for 2 1/4 in. [46 sts]"]
  })
}

test "sizes whose fractions were typed apart share a line again once they agree"
    with scenarios, test_tabs {
  play(() => {
    sleeve = publish(designer("ina"), the_sleeve)
    sleeve.correct(first_row, [small, large], "Rib for 2 1/2 in.")
    sleeve.correct(first_row, [medium], "Rib for 2 1/4 in.")
    expect sleeve.copy_to_draft().manuscript.lines.contains("WRITE ONE LINE FOR ALL SIZES")

    sleeve.correct(first_row, [medium], "Rib for 2 1/2 in.")
    line = "Rib for 2 1/2 in. [40 (44, 48) sts]"
    expect written_lines(sleeve.open())[0] == line
    expect sleeve.copy_to_draft().manuscript.lines.starts_with("# Start\n{line}\n")
  })
}
