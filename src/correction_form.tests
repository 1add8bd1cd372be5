// The form in which a designer corrects a line.
import test_tabs { BrowserTab, css }
import server/scenarios
import ../share/samples { crown, large, manuscript_of, medium, small, the_hat, the_kep, the_sleeve }
import ./main { play }
import ./scene { ann_knits, designer, publish, TestPattern }
import ./screen { choices, rewording_tick, written_lines }

test "the form shows what each size will be told, and the line then reads that way"
    with scenarios, test_tabs {
  play(() => {
    ina = designer("ina")
    tab = publish(ina, the_hat).open()
    tab.click("Correct Crown, line 1 for S, M, L")
    expect tab.value("Instruction") == "*K 8 (9, 10), k2tog* to end."
    tab.click("Post correction")
    expect tab.is_visible("That wouldn't change the line in any size that you've ticked.")

    tab.type("Instruction", "*K 8 (9, 10), ssk* to end.")
    tab.click("M")
    expect tab.texts(css(".effects dd"))[1] == "No change, so won't be told"
    expect tab.texts(css(".effects ins")) == ["ssk", "ssk"]
    tab.click("Post correction")
    expect written_lines(tab)[4..6]
      == ["S, L: *K 8 (10), ssk* to end. [72 (88) sts]", "M: *K 9, k2tog* to end. [80 sts]"]
  })
}

test "she may number the instruction for the ticked sizes, and leave the stitch counts as they are"
    with scenarios, test_tabs {
  play(() => {
    ina = designer("ina")
    tab = publish(ina, the_hat).open()
    tab.click("Correct Crown, line 1 for S, M, L")
    tab.click("S")
    tab.type("Instruction", "*K 7 (6), k2tog* to end.")
    tab.click("Post correction")
    expect written_lines(tab)[4] == "*K 8 (7, 6), k2tog* to end. [72 (80, 88) sts]"
  })
}

// ## Warnings and refusals

fn warnings(tab: BrowserTab) -> List<Text> { tab.texts(css("form .alert.warning")) }

// Posts the form, and expects to be refused in the words that it had warned of.
fn warned_and_refused(tab: BrowserTab) -> Text {
  [warning] = warnings(tab) else panic("there's one warning")
  tab.click("Post correction")
  expect tab.screen().split_text(warning).list().size == 3  // It's on the screen twice.
  warning
}

test "the form warns of each mistake in turn, in the words that Post refuses it with"
    with scenarios, test_tabs {
  play(() => {
    sleeve = publish(designer("ina"), the_sleeve)
    tab = sleeve.open()
    tab.click("Correct Top, line 1 for S, M, L")
    tab.type("Instruction", "Decrease over 2 1/2 (3, 4) in.")
    tab.type("Stitch count", "-24 (22, 24)")
    tab.click(rewording_tick)
    expect warned_and_refused(tab).starts_with("“/2 (3, 4)” may begin partway through a number.")
    tab.type("Instruction", "Decrease.")
    expect warned_and_refused(tab).starts_with("That changes the stitch count in size S,")
    tab.click(rewording_tick)
    expect warned_and_refused(tab)
      .starts_with("Top, line 1: In size S, row 9 would end with -2 stitches.")
    expect sleeve.sheet().corrections.is_empty()

    tab.type("Stitch count", "-23 (22, 24)")
    expect warnings(tab).is_empty()
    tab.click("Post correction")
    expect sleeve.sheet().corrections.size == 1
  })
}

test "a line that she hasn't changed gets no warning, but can't be posted"
    with scenarios, test_tabs {
  play(() => {
    tab = publish(designer("ina"), the_sleeve).open()
    tab.click("Correct Gusset, line 1 for L")
    expect tab.texts(css(".effects dd"))
      == ["Skips this block", "Skips this block", "No change, so won't be told"]
    expect warnings(tab).is_empty()
    tab.click("Post correction")
    expect tab.is_visible("That wouldn't change the line in any size that you've ticked.")
  })
}

// ## Every choice of ticks

const size_names = ["S", "M", "L"]
const size_choices: List<List<Int>> = [[0], [1], [2], [0, 1], [0, 2], [1, 2], [0, 1, 2]]

// Ticks just these sizes, of those that the form offers, and returns the ones that it could.
fn tick(tab: BrowserTab, sizes: [Int]) -> List<Int> {
  offered = choices(tab)
  for size, name in size_names {
    if offered.has(name) and tab.is_checked(name) != sizes.has(size) { tab.click(name) }
  }

  sizes.filter(size => offered.has(size_names[size]))
}

fn open_crown(hat: TestPattern, sizes: [Int]) -> BrowserTab {
  tab = hat.open()
  tab.click("Correct Crown, line 1 for {sizes.map(size => size_names[size]).join(", ")}")
  tab
}

test "new words change no stitch count, whichever sizes she opened and whichever she ticks"
    with scenarios, test_tabs {
  set_time_limit(5m)
  opened = size_choices[each(0..7)]
  choices = size_choices.filter(sizes => sizes.all(size => opened.has(size)))
  ticked = choices[each(0..choices.size)]
  play(() => {
    ina = designer("ina")
    hat = publish(ina, the_hat)
    hat.correct(crown, opened, "Decrease.")
    tab = open_crown(hat, opened)
    expect tick(tab, [small, medium, large]) == opened and tick(tab, ticked) == ticked
    tab.type("Instruction", "Decrease evenly.")
    tab.click("Post correction")
    for size, wording in hat.sheet().wordings(crown) {
      expect wording?.count == some(:total([72, 80, 88][size]))
      expect (wording?.text == "Decrease evenly.") == ticked.has(size)
    }
  })
}

fn graded(numbers: [Int], sizes: [Int]) -> Text {
  run = sizes.map(size => "{numbers[size]}")
  if run.size == 1 { run[0] } else { "{run[0]} ({run[1..].join(", ")})" }
}

// She only ever types the numbers that those sizes have, so any change is another size's number.
test "no ticks give a size another's numbers, whichever sizes she opened or typed them for"
    with scenarios, test_tabs {
  set_time_limit(5m)
  (opened, field) = (size_choices[each(0..7)], each("", "Instruction", "Stitch count"))
  play(() => {
    ina = designer("ina")
    hat = publish(ina, the_hat)
    hat.correct(crown, opened, "K 8 (9, 10), ssk.")
    tab = open_crown(hat, opened)
    for typed_for in size_choices.filter(sizes => sizes.all(size => opened.has(size))) {
      _ = tick(tab, typed_for)
      match field {
        "Instruction" => tab.type(field, "K {graded([8, 9, 10], typed_for)}, ssk.")
        "Stitch count" => tab.type(field, graded([72, 80, 88], typed_for))
        else => if typed_for != opened { continue }
      }

      for wanted in size_choices {
        ticked = tick(tab, wanted)
        expect tab.texts(css(".effects ins")) == []
        is_readable = not ticked.is_empty() and ticked.all(size => typed_for.has(size))
        expect tab.is_visible(css(".effects")) == is_readable
      }
    }
  })
}

test "a line with many numbers in many sizes can be corrected" with scenarios, test_tabs {
  play(() => {
    ina = designer("ina")
    runs = "k 10 (11, 12, 13, 14, 15, 16, 17, 18, 19, 20, 21), ".repeat(20)
    yoke = publish(
      ina,
      manuscript_of("Yoke", "{runs}turn. [400 sts]", sizes: "A, B, C, D, E, F, G, H, I, J, K, L"),
    )

    tab = yoke.open()
    tab.click(css(".variant button"))
    tab.type("Stitch count", "404")
    tab.click("Post correction")
    expect written_lines(tab) == ["{runs}turn. [404 sts]"]
  })
}

// ## Sizes that have parted

// Ina's page, once she has given the Crown other words for S and L.
fn with_split_crown() -> BrowserTab {
  scene = ann_knits(the_kep, 0)
  tab = scene.pattern.open()
  tab.click("Correct Crown, line 1 for S, M, L")
  tab.type("Instruction", "K 8 (10), ssk.")
  tab.click("M")
  tab.click("Post correction")
  tab
}

fn crown_lines(tab: BrowserTab) -> List<Text> { written_lines(tab)[3..] }

test "the form offers only the sizes whose line she opened" with scenarios, test_tabs {
  play(() => {
    tab = with_split_crown()
    tab.click("Correct Crown, line 1 for S, L")
    expect choices(tab) == ["S", "L"]
    tab.click("Cancel")
    tab.click("Correct Crown, line 1 for M")
    expect choices(tab) == ["M"]
    tab.type("Instruction", "K 9, ssk.")
    tab.click("Post correction")
    expect crown_lines(tab) == ["K 8 (9, 10), ssk. [72 (80, 88) sts]"]
  })
}

test "she can untick one of them, and the other keeps its numbers" with scenarios, test_tabs {
  play(() => {
    tab = with_split_crown()
    tab.click("Correct Crown, line 1 for S, L")
    tab.click("S")
    tab.type("Instruction", "K 8 (10), skpo.")
    tab.click("Post correction")
    expect crown_lines(tab)
      == ["S: K 8, ssk. [72 sts]", "M: K 9, k2tog. [80 sts]", "L: K 10, skpo. [88 sts]"]
  })
}

test "numbers that she typed for S and L aren't sent to M, if she then ticks that instead"
    with scenarios, test_tabs {
  play(() => {
    scene = ann_knits(the_kep, 0)
    tab = scene.pattern.open()
    tab.click("Correct Crown, line 1 for S, M, L")
    tab.click("M")
    tab.type("Instruction", "K 8 (10), ssk.")
    for size in ["L", "M"] { tab.click(size) }
    tab.click("Post correction")
    expect scene.shown().guide.fixes.is_empty()

    tab.type("Instruction", "K 8 (9), ssk.")
    tab.click("Post correction")
    expect crown_lines(tab) == ["S, M: K 8 (9), ssk. [72 (80) sts]", "L: K 10, k2tog. [88 sts]"]
  })
}
