import test_tabs { css, open_tab }
import server/scenarios { anonymous }
import ../share/details
import ../share/samples { hat_lines, manuscript_of, the_hat, three_sizes }
import ./account { join_by_form, joined, signed_in }
import ./drafts
import ./main { play }
import ./projects
import ./scene { ann_knits, designer, moving, publish }
import ./screen { badges, column, written_lines }

test "a newcomer finds no patterns, and a sign-out clears every tab" with scenarios, test_tabs {
  play(() => {
    tab = open_tab("/")
    join_by_form(tab, "ann")
    tab.click("Choose a pattern")
    expect tab.is_visible("No patterns have been published yet.")
    other = open_tab("/")
    other.click("Account menu")
    other.click("Sign out")
    expect tab.is_visible("Sign in")
    expect anonymous().send(Server.patterns.list()) fails e and e.kind is :signed_out
  })
}

test "a draft is published once it can be read, and knitters then find it"
    with scenarios, test_tabs {
  set_time_limit(2m)  // The editor needs a real browser.
  play(() => {
    (ina, ann) = (designer("ina"), joined("ann"))
    id = ina.send(Server.drafts.add("Hat"))
    editor = ina.open_tab("/drafts/{id}")
    editor.type("Sizes", three_sizes)
    editor.click("Publish")
    editor.click("Publish it")
    expect editor.is_visible("Size S has no rows yet.")
    expect ann.send(Server.patterns.list()).is_empty()

    editor.type("Lines", hat_lines)
    editor.click("Publish")
    editor.click("Publish it")
    expect editor.address() == "/patterns/{id}"
    expect ina.send(Server.drafts.list()).is_empty()

    tab = ann.open_tab("/")
    tab.click("Patterns")
    expect badges(tab) == ["S", "M", "L"]
    tab.click("Hat")
    expect tab.texts(css(".block .badge")) == ["Work 2 (3, 4) times", "Work 0 (0, 1) times"]
    expect written_lines(tab) == [
      "Cast on 80 (88, 96). [80 (88, 96) sts]",
      "K2, p2 to end. [80 (88, 96) sts]",
      "Knit. [80 (88, 96) sts]",
      "L: Purl. [96 sts]",
      "*K 8 (9, 10), k2tog* to end. [72 (80, 88) sts]",
      "Draw up. [0 sts]",
    ]
    expect tab.count(css(".variant button")) == 0
    tab.click("Row by row")
    tab.click("M")
    expect column(tab, 3) == "88 | 88 | 88 | 88 | 88 | 88 | 88 | 80 | 0"
  })
}

test "a retired pattern can be finished but not started" with scenarios, test_tabs {
  play(() => {
    scene = ann_knits(the_hat, 3)
    (ann, starting) = (scene.ann, Server.projects.start(scene.pattern.id, 0))
    tab = scene.pattern.open()
    tab.click("Retire")
    expect ann.open_tab("/patterns").count(css(".tile")) == 0
    expect ann.send(starting) fails e and e.message == "Its designer has retired this pattern."
    ann.send(moving(ann, scene.project, 9))

    tab.click("Studio")
    tab.click("Hat")
    tab.click("Bring it back")
    _ = ann.send(starting)
  })
}

test "only its designer renames, copies or retires a pattern" with scenarios, test_tabs {
  set_time_limit(2m)  // The editor needs a real browser.
  play(() => {
    ina = designer("ina")
    hat = publish(ina, the_hat)
    tab = hat.open()
    tab.click("Edit details")
    tab.type("Title", "Kep")
    tab.click("Save details")
    expect tab.texts(css("h1")) == ["Kep"]
    tab.click("Copy to a new draft")
    expect tab.value("Sizes") == "S, M, L"
      and tab.value("Lines").contains("# Brim [2 (3, 4) times]")

    shown = ina.send(Server.patterns.one(hat.id))
    renaming =
      Server.patterns.save_details(hat.id, Edit.of(shown.details, Details { title: "Mine" }))
    retiring = Server.patterns.set_retired(Seen.of(shown.listing), true)
    for other in [joined("ann"), designer("bo"), signed_in("admin")] {
      expect not hat.as_user(other).open().is_visible("Edit details")
      expect other.send(renaming) fails e and e.kind is :forbidden
      expect other.send(Server.drafts.copy_pattern(hat.id)) fails e and e.kind is :forbidden
      expect other.send(retiring) fails e and e.kind is :forbidden
    }
  })
}

test "a pattern is copied only if its lines would fit in a draft" with scenarios {
  play(() => {
    ina = designer("ina")
    longest = publish(ina, manuscript_of("Scarf", "Knit [1 st]\n".repeat(4_614), sizes: "Long"))
    expect longest.copy_to_draft().manuscript.lines.char_count() == 59_989

    too_long = publish(ina, manuscript_of("Scarf", "Knit [1 st]\n".repeat(4_615), sizes: "Long"))
    expect too_long.copy_to_draft() fails e and e.message == "This pattern is too long to copy."
    expect ina.send(Server.drafts.list()).size == 1
  })
}

test "a pattern has up to 12 sizes, and its names are measured in characters" with scenarios {
  play(() => {
    (ina, row) = (designer("ina"), "Knit. [40 sts]")
    names = List.filled_by(13, size => "Size {size}")
    expect publish(ina, manuscript_of("Hap", row, sizes: names[..12].join(", "))) succeeds
    expect publish(ina, manuscript_of("Hap", row, sizes: names.join(", "))) fails e
      and e.message.starts_with("List from 1 to 12 sizes")

    expect publish(ina, manuscript_of("Hap", row, sizes: "é".repeat(24))) succeeds
    expect publish(ina, manuscript_of("Hap", row, sizes: "é".repeat(25))) fails e
      and e.message == "Keep each size's name to 24 characters."

    expect publish(ina, manuscript_of("Hap", "# {"é".repeat(60)}\n{row}")) succeeds
    expect publish(ina, manuscript_of("Hap", "# {"é".repeat(61)}\n{row}")) fails e
      and e.message == "Line 1: Give the block a name of up to 60 characters."
  })
}

test "the first admin puts her own name on her patterns" with scenarios, test_tabs {
  play(() => {
    admin = signed_in("admin")
    _ = publish(admin, the_hat)
    tab = admin.open_tab("/account")
    tab.type("Your name", "Ina Isbister")
    tab.click("Save name")
    expect joined("ann").open_tab("/patterns").is_visible("By Ina Isbister")
  })
}
