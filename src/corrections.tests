import calls { ExportCall }
import test_tabs { BrowserTab, css }
import server/scenarios { TestClient }
import ../share/samples { crown, knit, large, manuscript_of, medium, rib, small, the_hat }
import ./account { joined, signed_in }
import ./main { play }
import ./patterns
import ./people { invited }
import ./scene { designer, publish, TestPattern }
import ./screen { choices, written_lines }

test "only its designer corrects a pattern, and only while she is one" with scenarios {
  play(() => {
    ((ina, ina_id), admin) = (invited("ina", :designer), signed_in("admin"))
    hat = publish(ina, the_hat)
    hat.correct(rib, [small], "K1, p1 to end.")
    admin.send(Server.people.set_role(ina_id, :knitter))
    for other in [joined("ann"), designer("bo"), admin, copy ina] {
      expect not other.send(Server.patterns.one(hat.id)).may_change
      expect hat.as_user(other).correct(rib, [small], "Purl.") fails e
        and e.message == "Only its designer can change this pattern."
    }

    expect hat.sheet().corrections.size == 1
  })
}

test "a correction that changes nothing, or can't be read, is refused" with scenarios {
  play(() => {
    ina = designer("ina")
    hat = publish(ina, the_hat)
    for place in [knit, Place { block: 9, line: -1 }] {
      expect hat.correct(place, [small, large], " Knit. ", "80 (88, 96)") fails e
        and e.message == "That wouldn't change the line in any size that you've ticked."
    }

    expect hat.correct(knit, [], "Purl.") fails e and e.message == "Tick at least one size."
    expect hat.correct(knit, [small], " ") fails e and e.message.starts_with("Write an instruction")
  })
}

test "a screen that's out of date can't correct over a newer correction" with scenarios {
  play(() => {
    ina = designer("ina")
    hat = publish(ina, the_hat)
    same_line = hat.correcting(rib, [small, medium], "K3, p1 to end.")
    other_line = hat.correcting(knit, [medium], "Purl.")
    hat.correct(rib, [medium], "K1, p1 to end.")
    expect ina.send(same_line) fails e and e.message.contains("corrected since you opened it")
    ina.send(other_line)
  })
}

test "the form shows what each size will be told, and the line then reads that way"
    with scenarios, test_tabs {
  play(() => {
    ina = designer("ina")
    tab = publish(ina, the_hat).open()
    tab.click("Correct Crown, line 1 for S, M, L")
    expect tab.value("Instruction") == "*K 8 (9, 10), k2tog* to end."
    tab.click("Post correction")
    expect tab.is_visible("That wouldn't change the line in any size that you've ticked.")

    tab.type("Instruction", "*K 8 (9, 10), ssk* to end.")
    tab.click("M")
    expect tab.texts(css(".effects dd"))[1] == "No change, so won't be told"
    expect tab.texts(css(".effects ins")) == ["ssk", "ssk"]
    tab.click("Post correction")
    expect written_lines(tab)[4..6]
      == ["S, L: *K 8 (10), ssk* to end. [72 (88) sts]", "M: *K 9, k2tog* to end. [80 sts]"]
  })
}

test "she may number the instruction for the ticked sizes, and leave the stitch counts as they are"
    with scenarios, test_tabs {
  play(() => {
    ina = designer("ina")
    tab = publish(ina, the_hat).open()
    tab.click("Correct Crown, line 1 for S, M, L")
    tab.click("S")
    tab.type("Instruction", "*K 7 (6), k2tog* to end.")
    tab.click("Post correction")
    expect written_lines(tab)[4] == "*K 8 (7, 6), k2tog* to end. [72 (80, 88) sts]"
  })
}

const size_names = ["S", "M", "L"]
const size_choices: List<List<Int>> = [[0], [1], [2], [0, 1], [0, 2], [1, 2], [0, 1, 2]]

// Ticks just these sizes, of those that the form offers, and returns the ones that it could.
fn tick(tab: BrowserTab, sizes: [Int]) -> List<Int> {
  offered = choices(tab)
  for size, name in size_names {
    if offered.has(name) and tab.is_checked(name) != sizes.has(size) { tab.click(name) }
  }

  sizes.filter(size => offered.has(size_names[size]))
}

fn open_crown(hat: TestPattern, sizes: [Int]) -> BrowserTab {
  tab = hat.open()
  tab.click("Correct Crown, line 1 for {sizes.map(size => size_names[size]).join(", ")}")
  tab
}

test "new words change no stitch count, whichever sizes she opened and whichever she ticks"
    with scenarios, test_tabs {
  set_time_limit(5m)
  opened = size_choices[each(0..7)]
  choices = size_choices.filter(sizes => sizes.all(size => opened.has(size)))
  ticked = choices[each(0..choices.size)]
  play(() => {
    ina = designer("ina")
    hat = publish(ina, the_hat)
    hat.correct(crown, opened, "Decrease.")
    tab = open_crown(hat, opened)
    expect tick(tab, [small, medium, large]) == opened and tick(tab, ticked) == ticked
    tab.type("Instruction", "Decrease evenly.")
    tab.click("Post correction")
    for size, wording in hat.sheet().wordings(crown) {
      expect wording?.count == some(:total([72, 80, 88][size]))
      expect (wording?.text == "Decrease evenly.") == ticked.has(size)
    }
  })
}

fn graded(numbers: [Int], sizes: [Int]) -> Text {
  run = sizes.map(size => "{numbers[size]}")
  if run.size == 1 { run[0] } else { "{run[0]} ({run[1..].join(", ")})" }
}

// She only ever types the numbers that those sizes have, so any change is another size's number.
test "no ticks give a size another's numbers, whichever sizes she opened or typed them for"
    with scenarios, test_tabs {
  set_time_limit(5m)
  (opened, field) = (size_choices[each(0..7)], each("", "Instruction", "Stitch count"))
  play(() => {
    ina = designer("ina")
    hat = publish(ina, the_hat)
    hat.correct(crown, opened, "K 8 (9, 10), ssk.")
    tab = open_crown(hat, opened)
    for typed_for in size_choices.filter(sizes => sizes.all(size => opened.has(size))) {
      _ = tick(tab, typed_for)
      match field {
        "Instruction" => tab.type(field, "K {graded([8, 9, 10], typed_for)}, ssk.")
        "Stitch count" => tab.type(field, graded([72, 80, 88], typed_for))
        else => if typed_for != opened { continue }
      }

      for wanted in size_choices {
        ticked = tick(tab, wanted)
        expect tab.texts(css(".effects ins")) == []
        is_readable = not ticked.is_empty() and ticked.all(size => typed_for.has(size))
        expect tab.is_visible(css(".effects")) == is_readable
      }
    }
  })
}

test "a line with many numbers in many sizes can be corrected" with scenarios, test_tabs {
  play(() => {
    ina = designer("ina")
    runs = "k 10 (11, 12, 13, 14, 15, 16, 17, 18, 19, 20, 21), ".repeat(20)
    yoke = publish(
      ina,
      manuscript_of("Yoke", "{runs}turn. [400 sts]", sizes: "A, B, C, D, E, F, G, H, I, J, K, L"),
    )

    tab = yoke.open()
    tab.click(css(".variant button"))
    tab.type("Stitch count", "404")
    tab.click("Post correction")
    expect written_lines(tab) == ["{runs}turn. [404 sts]"]
  })
}

test "the pattern's log has each correction's sizes and what it replaced"
    with scenarios, test_tabs {
  play(() => {
    ina = designer("ina")
    hat = publish(ina, the_hat)
    hat.correct(knit, [small, medium, large], "Purl.")
    hat.correct(knit, [large], "Slip.")
    tab = joined("ann").open_tab("/patterns/{hat.id}?show=corrections")
    expect tab.texts(css(".correction h3")) == ["Brim, line 2", "Brim, line 2"]
    expect tab.texts(css(".correction .badge")) == ["Only L", "All sizes"]
    expect tab.texts(css("del")) == ["Purl", "Knit"] and tab.texts(css("ins")) == ["Slip", "Purl"]
    expect tab.texts(css(".reason"))[0] == "“My slip.” Posted Mar 1, 2027"
  })
}
