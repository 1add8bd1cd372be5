pub fn says(text: Str, stitches: Int = 40) -> Wording { Wording { text, count: :total(stitches) } }

pub fn gains(gain: i32) -> Wording { Wording { text: "Shape", count: :change(gain) } }

pub fn fix(block: Int, line: Int, wording: Wording) -> Fix {
  Fix {
    place: Place { block, line },
    wording,
    reason: "",
    posted_at: Moment.epoch(),
    is_rewording: false,
  }
}

// Row 1 casts on, rows 2, 4 and 6 are knit, rows 3, 5 and 7 are purled, and row 8 casts off.
pub fn cuff() -> Guide {
  Guide {
    blocks: [
      Block { name: "Start", repeats: 1, lines: [says("Cast on")] },
      Block { name: "Body", repeats: 3, lines: [says("Knit"), says("Purl")] },
      Block { name: "Gusset", repeats: 0, lines: [says("Increase")] },
      Block { name: "End", repeats: 1, lines: [says("Cast off", stitches: 0)] },
    ],
  }
}

fn texts(fixes: [Fix], edition: Edition) -> Text {
  cuff().rows().map(row => Text(row.wording(fixes, edition).text)).join(", ")
}

test "a repeat unfolds pass by pass, and a block with no repeats is skipped" {
  expect texts([], 0) == "Cast on, Knit, Purl, Knit, Purl, Knit, Purl, Cast off"
  expect cuff().rows().map(row => row.pass) == [0, 0, 0, 1, 1, 2, 2, 0]
  expect cuff().row_count() == 8
  expect Guide { blocks: [] }.rows().is_empty()
}

test "a fix reaches every pass, and each edition keeps its own text" {
  fixes = [fix(1, 0, says("Rib")), fix(1, 0, says("Moss"))]
  expect texts(fixes, 0) == "Cast on, Knit, Purl, Knit, Purl, Knit, Purl, Cast off"
  expect texts(fixes, 1) == "Cast on, Rib, Purl, Rib, Purl, Rib, Purl, Cast off"
  expect texts(fixes, 2) == "Cast on, Moss, Purl, Moss, Purl, Moss, Purl, Cast off"
}
