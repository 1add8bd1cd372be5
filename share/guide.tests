import ./samples { cuff, fix, says }

fn texts(fixes: [Fix], edition: Edition) -> Text {
  cuff().rows().map(row => Text(row.wording(fixes, edition).text)).join(", ")
}

test "a repeat unfolds pass by pass, and a block with no repeats is skipped" {
  expect texts([], 0) == "Cast on, Knit, Purl, Knit, Purl, Knit, Purl, Cast off"
  expect cuff().rows().map(row => row.pass) == [0, 0, 0, 1, 1, 2, 2, 0]
  expect cuff().row_count() == 8
  expect Guide { blocks: [] }.rows().is_empty()
}

test "a fix reaches every pass, and each edition keeps its own text" {
  fixes = [fix(1, 0, says("Rib")), fix(1, 0, says("Moss"))]
  expect texts(fixes, 0) == "Cast on, Knit, Purl, Knit, Purl, Knit, Purl, Cast off"
  expect texts(fixes, 1) == "Cast on, Rib, Purl, Rib, Purl, Rib, Purl, Cast off"
  expect texts(fixes, 2) == "Cast on, Moss, Purl, Moss, Purl, Moss, Purl, Cast off"
}
