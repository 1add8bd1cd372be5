import ./samples { cuff, first_row, fix, says }
import ./work { Knitted, RowState, Work }

// In a history such as "A ~ B > C", the cast-on is published as A, reworded to B and corrected to
// C.
fn cuff_after(history: Str) -> Guide {
  var guide = cuff()
  words = history.words().list()
  guide.blocks[0].lines[0] = says(words[0])
  for at in 1..words.size by 2 {
    guide.fixes.push(Fix { ..fix(0, 0, says(words[at + 1])), is_rewording: words[at] == "~" })
  }

  guide
}

// The texts that leave a knitter with nothing to undo.
fn right_texts(history: Str) -> Text {
  guide = cuff_after(history)
  var texts = Set<Text>()
  for edition in 0..=guide.fixes.size {
    work = Work(guide, [Knitted { edition }])
    if work.rows_to_undo() == 0 { texts.add(work.wording_in(edition, 0).text) }
  }

  texts.keys().sorted().join("")
}

test "a rewording leaves right rows right, and wrong rows wrong" {
  expect right_texts("A ~ B ~ C") == "ABC"
  expect right_texts("A ~ B > C") == "C"
  expect right_texts("A > B ~ C") == "BC"
  expect right_texts("A > B ~ A ~ C") == "ABC"
}

test "a line may be corrected back to any of its words" {
  expect right_texts("A ~ B > C > B") == "AB"
  expect right_texts("A ~ B > C > A") == "AB"
  expect right_texts("A ~ B > C > B ~ D > E > D") == "ABD"
  expect right_texts("A ~ B > C ~ B") == "ABC"
}

test "an ordinary correction counts even between texts that she had called the same" {
  expect right_texts("A ~ B > A") == "A"
  expect right_texts("A ~ B > A > C > A") == "A"
  expect right_texts("A ~ B ~ A > B") == "B"
  expect right_texts("A ~ B ~ C > B") == "AB"
  expect right_texts("A ~ B ~ C > A") == "A"
  expect right_texts("A ~ B ~ C ~ B > C") == "C"
}

test "it removes every link in the chain between them, and no other" {
  expect right_texts("A ~ B ~ C > A > D > B") == "B"
  expect right_texts("A ~ B ~ A ~ C > A") == "AB"
  expect right_texts("A ~ B > C ~ A > C") == "C"
  expect right_texts("A ~ B ~ E ~ B ~ C ~ D > A > E") == "BE"
  expect right_texts("A ~ B > C ~ D > E > B ~ C > A > D") == "CD"
}

test "a rewording between texts that are joined already adds no link" {
  expect right_texts("A ~ B ~ C ~ A > B") == "BC"
}

fn numbers_in(branches: BitSet) -> Text {
  List
    .filled_by(10, branch => branch)
    .filter(branch => branches.has(branch))
    .map(it => "{it}")
    .join("")
}

// Each instruction's route, and then the links.
fn routes_after(history: Str) -> Text {
  guide = cuff_after(history)
  line = of_line(guide.fixes, first_row, guide.blocks[0].lines[0])
  routes = line.routes.map((text, route) => "{text}={numbers_in(route)}")
  "{routes.join(" ")} links={numbers_in(line.links)}"
}

test "the routes are as in the history at the top of likeness.stet" {
  expect routes_after("A") == "A= links="
  expect routes_after("A > B") == "A= B=0 links="
  expect routes_after("A > B ~ A") == "A=01 B=0 links=1"
  expect routes_after("A > B ~ A ~ C") == "A=01 B=0 C=012 links=12"
  expect routes_after("A > B ~ A ~ C > B") == "A=01 B=0 C=012 links="
}

fn left_in_after(history: Str) -> RowState {
  Work(cuff_after(history), [Knitted { edition: 0, left_in: 1 }]).state(0)
}

test "a row that's left in stays so through a rewording, but not through a correction" {
  expect left_in_after("A > B ~ C") is :left_in
  expect left_in_after("A > B ~ C > D") is :wrong
  expect left_in_after("A > B ~ C > D > C") is :left_in
}

test "rewording one line says nothing of the same words in another" {
  var guide = cuff_after("Knit ~ Rib")
  guide.fixes.push(fix(1, 0, says("Rib")))
  expect Work(guide, List.filled(4, Knitted { edition: 0 })).rows_to_undo() == 3
}
