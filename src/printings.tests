// A knitter works from a printed copy, and then sets their row. They have only that paper and the
// form's words to go by, and each row has to be saved with the text that's on the paper.
import test_tabs { BrowserTab, css }
import server/scenarios
import ../share/guide { Place }
import ../share/samples { medium, the_hat }
import ../share/work { Work }
import ./main { play }
import ./scene { ann_knits }
import ./screen { choices }

// Some of the hat's lines, each with its first row in size M.
table Line | first_row: Int | published: Str {
  rib      | 2              | "K2, p2 to end."
  knit     | 3              | "Knit."
  crown    | 8              | "*K 9, k2tog* to end."
}

fn Line.place(self) -> Place { [samples.rib, samples.knit, samples.crown][Int(self)] }

type Lines = List<Line> where 2 <= it.size <= 5
type RowNumber = Int where 1 <= it <= 9

data Posted { line: Line, text: Text, is_on_paper: Bool }

// Picks the one answer that's true of the paper, for the rows up to `row`.
fn answer(tab: BrowserTab, posted: [Posted], row: Int) {
  passed = posted.filter(it => it.line.first_row <= row)
  newest = passed.last() else return
  words = match passed.last_where(it => it.is_on_paper) {
    none => "first published"
    some(printed) => if printed == newest { "reads now" } else { printed.text }
  }

  fitting = choices(tab).filter(label => label.contains(words))
  expect fitting.size == 1
  tab.click(fitting[0])
}

test "rows that are jumped over are saved as they read on the knitter's paper" (
  lines: Lines,
  printed_after: u8,
  first_typed: RowNumber,
  row: RowNumber,
) with scenarios, test_tabs {
  set_time_limit(5m)
  play(() => {
    scene = ann_knits(the_hat, 0)
    posted = List.filled_by(lines.size, i => Posted {
      line: lines[i],
      text: "Work chart {i}.",
      is_on_paper: i < Int(printed_after) % (lines.size + 1),
    })

    for it in posted { scene.pattern.correct(it.line.place(), [medium], it.text) }
    tab = scene.open()
    tab.click("Set my row")
    for typed in [first_typed, row] {
      tab.type("Last row finished", "{typed}")

      // Nobody rereads a question that looks answered.
      if tab.count(css("[type=radio]:checked")) == 0 { answer(tab, posted, typed) }
    }

    tab.click("Save my row")

    shown = scene.shown()
    work = Work(shown.guide, shown.knitted)
    expect work.rows_done() == row
    for index, knitted in work.knitted {
      line = Line.all.first_where(it => it.place() == work.rows[index].place) else continue
      on_paper = posted.last_where(it => it.line == line and it.is_on_paper)?.text
      expect work.wording_in(knitted.edition, index).text == (on_paper else line.published)
    }
  })
}
