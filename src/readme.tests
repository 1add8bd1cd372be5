// Follows "Try it" in README.md, press by press.
import test_tabs { css, open_tab }
import server/scenarios
import ./account { sign_in_by_form }
import ./main { play }

const lines = """
  Cast on. [40 (44, 48) sts]
  # Arm [3 (4, 5) times]
  M1, knit to end, m1. [+2 sts]
  Knit. [+0 sts]
  # Top [2 times]
  Decrease evenly. [-20 (22, 24) sts]
  """

test "README.md's example ends with 3 rows to undo" with scenarios, test_tabs {
  set_time_limit(2m)  // The editor needs a real browser.
  play(() => {
    tab = open_tab("/")
    sign_in_by_form(tab, "admin", "a-password")

    tab.click("Studio")
    tab.type("New pattern's title", "Sleeve")
    tab.click("Start a draft")
    tab.type("Sizes", "S, M, L")
    tab.type("Lines", lines)
    for press in ["Publish", "Publish it"] { tab.click(press) }

    tab.type("Your size", "M (11 rows)")
    tab.click("Cast on")
    for row in 1..=5 { tab.click("Row {row} done") }

    for press in ["Patterns", "Sleeve", "Correct Arm, line 2 for S, M, L"] { tab.click(press) }
    tab.type("Instruction", "Purl.")
    for press in ["Post correction", "Your knitting", "Sleeve"] { tab.click(press) }
    expect tab.texts(css(".verdict :is(h2, p)"))
      == ["Undo 3 rows", "You knitted row 3 from the wrong text. Take out rows 3 to 5."]
  })
}
