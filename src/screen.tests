// Helpers for reading a screen, and for the steps on it that several tests take.
import test_tabs { BrowserTab, css }

// The cells of one column of the screen's table.
pub fn column(tab: BrowserTab, position: Int) -> Text {
  tab.texts(css("tbody tr > :nth-child({position})")).join(" | ")
}

// The answers or the sizes that an open form offers.
pub fn choices(tab: BrowserTab) -> List<Text> { tab.texts(css("fieldset label")) }

// ## A pattern's page

// Its lines as written, or one for each set of sizes where those have parted.
pub fn written_lines(tab: BrowserTab) -> List<Text> { tab.texts(css(".variant p")) }

pub const rewording_tick = "Only a rewording: the knitting is the same"

// ## A project's screen

// All that the counter says about the row in hand.
pub fn counter(tab: BrowserTab) -> Text {
  tab.texts(css(".next-row h2, .next-row .badge, .next-row p")).join(" | ")
}

// Just what it says about stitches.
pub fn counts(tab: BrowserTab) -> Text { tab.texts(css(".instruction ~ p")).join(" | ") }

// Such as "Undo 3 rows". It's empty if there are none to undo.
pub fn verdict(tab: BrowserTab) -> Text { tab.texts(css(".verdict h2")).join("") }

// Each card's rows and badges, for the corrections that are "passed" or "ahead".
pub fn cards(tab: BrowserTab, side: Str) -> Text {
  tab.texts(css("#{side} h3, #{side} .badge")).join(" | ")
}

// Opens "Set my row" and types a row, but doesn't save it.
pub fn type_row(tab: BrowserTab, row: Int) {
  tab.click("Set my row")
  tab.type("Last row finished", "{row}")
}

// ## A list of projects or patterns

pub fn badges(list: BrowserTab) -> List<Text> { list.texts(css(".tile .badge")) }
