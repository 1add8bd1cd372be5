// Lines that nearly fit the notation are refused, in a draft or a correction. fractions.tests has
// the lists that begin partway through a number.
import test_tabs { css }
import server/members
import server/saved_state
import server/scenarios { wait }
import ../share/details { Details }
import ../share/guide { Block }
import ../share/samples { medium, rib, says, the_kep, with_line }
import ../share/sheet { Grade, Sheet }
import ./account { joined, signed_in }
import ./drafts
import ./main { play, play_on, serve }
import ./patterns
import ./roles { Role }
import ./scene { ann_knits, designer, publish }
import ./screen { counter }
import ./state { database, Pattern }

const stray_numbers = [
  "K 10 [12, 14].",
  "K 3 (-, 4).",
  "K 10 (12 14).",
  "K 10, (12, 14).",
  "Work 10½ (11, 12) in.",
]

test "a near miss is saved, but the preview and Publish refuse its line and show the right way"
    with scenarios, test_tabs {
  set_time_limit(5m)  // The editor needs a real browser.
  var misses: List<(Int, Text, Text)> = [(3, "Knit. [80 sts] Purl. [80 sts]", "Knit. [96 sts]")]
  for name in ["Brim (4 times)", "Brim 4 Times", "Brim 4 (5, 6) times"] {
    misses.push((2, "# {name}", "# Brim [4 times]"))
  }

  for text in stray_numbers { misses.push((3, "{text} [80 sts]", "K 10 (12, 14)")) }
  play(() => {
    ina = designer("ina")
    id = ina.send(Server.drafts.add("Kep"))
    tab = ina.open_tab("/drafts/{id}")
    tab.type("Sizes", "S, M, L")
    for (line, text, right_way) in misses {
      lines = with_line(the_kep, line, text).lines
      tab.type("Lines", lines)
      tab.click("Save draft")
      expect ina.send(Server.drafts.one(id)).manuscript.lines == lines

      refusal = tab.texts(css("section .alert")).join("")
      expect refusal.starts_with("Line {line}: ") and refusal.contains(right_way)
      tab.click("Publish")
      tab.click("Publish it")
      expect tab.has_text(css("main form"), refusal)
      expect ina.send(Server.patterns.list()).is_empty()
    }
  })
}

test "a near miss is refused as a correction, and no knitter is told" with scenarios {
  play(() => {
    scene = ann_knits(the_kep, 3)
    before = scene.shown()
    for text in stray_numbers {
      expect scene.pattern.correct(rib, [medium], text) fails e
        and e.message.contains("K 10 (12, 14)")
    }

    for text in ["Knit. [80 sts] Purl.", "Purl. [88 sts]"] {
      expect scene.pattern.correct(rib, [medium], text) fails e
        and e.message.contains("one stitch count")
    }

    expect scene.shown() == before
  })
}

test "fair names and instructions are still published" with scenarios {
  play(() => {
    ina = designer("ina")
    for (heading, name, repeats) in [
      ("# Old Times", "Old Times", 1),
      ("# Chart 2 [4 times]", "Chart 2", 4),
    ] {
      sheet = publish(ina, with_line(the_kep, 2, heading)).sheet()
      expect sheet.grades.all(
        grade => grade.blocks[1].name == name and grade.blocks[1].repeats == repeats
      )
    }

    for text in ["K2 (k1, p1) 3 times.", "K2 [k1, p1] 3 times.", "Work 10 cm (4 in)."] {
      sheet = publish(ina, with_line(the_kep, 3, "{text} [80 sts]")).sheet()
      expect sheet.wordings(rib).all(wording => wording?.text == text)
    }

    sheet = publish(ina, with_line(the_kep, 3, "Work 10.5 (11, 12) in. [80 sts]")).sheet()
    expect sheet.wording(medium, rib)?.text == "Work 11 in."
  })
}

// Adds the first admin, with a pattern of hers that today's rules wouldn't publish.
fn save_older_pattern() {
  block = Block {
    name: "Brim (4 times)",
    repeats: 1,
    lines: [says("K 10 [12, 14].", stitches: 80)],
  }

  sheet = Sheet { grades: ["S", "M", "L"].map(name => Grade { name, blocks: [block] }) }
  with saved_state.Store = database.open(state.store_options) {
    members.add_admin_from_env_with(
      "ADMIN_EMAIL",
      "ADMIN_PASSWORD",
      database,
      Role.admin.rank(),
      (draft, admin) => {
        draft.state.names.insert(admin.id, "Admin")
        draft.state.patterns.insert("older", Pattern {
          designer_id: admin.id,
          details: Details { title: "Kep" },
          sheet,
          published_at: Moment.epoch(),
        })
      },
    )
  }
}

fn serve_older_pattern() -> u8 {
  save_older_pattern() catch _ { panic("the pattern wasn't saved") }
  serve()
}

test "a pattern that was published with near misses can be knitted and corrected"
    with scenarios, test_tabs {
  play_on(serve_older_pattern, () => {
    tab = joined("ann").open_tab("/patterns/older")
    tab.type("Your size", "M (1 row)")
    tab.click("Cast on")
    expect counter(tab).starts_with("Row 1 of 1 | Brim (4 times) | K 10 [12, 14].")
    tab.click("Row 1 done")
    expect counter(tab).starts_with("Off the needles")

    editor = signed_in("admin").open_tab("/patterns/older")
    editor.click("Correct Brim (4 times), line 1 for S, M, L")
    editor.type("Instruction", "K 10 (12, 14).")
    editor.click("Post correction")
    wait(2s)
    expect tab.texts(css(".now")) == ["K 12. [80 sts]"]
  })
}
