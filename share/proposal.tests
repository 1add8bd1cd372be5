import ./samples { first_row, one_row, says }
import ./sheet { max_sizes }
import ./variants { variants_of }

test "numbers may be given for every size, or for those ticked, in the pattern's order" {
  (text, stitches) = each(("K 1 (2, 3)", "10 (20, 30)"), ("K 1 (3)", "10 (30)"))
  proposal = Proposal { sizes: [2, 0, 2, 7], text, stitches }
  expect proposal.wordings(3)
    == [some(says("K 1", stitches: 10)), none, some(says("K 3", stitches: 30))]
}

data DrawnSize { is_ticked: Bool, knit: u8, stitches: u8 }
type DrawnSizes = List<DrawnSize> where 1 <= it.size <= max_sizes

fn typed(sizes: [DrawnSize], only_ticked: Bool, number: fn(DrawnSize) -> u8) -> Text {
  run = sizes.filter(size => size.is_ticked or not only_ticked).map(size => "{number(size)}")
  if run.size == 1 { run[0] } else { "{run[0]} ({run[1..].join(", ")})" }
}

test "each ticked size gets its own numbers, however each field is numbered" (
  sizes: DrawnSizes,
  only_ticked: (Bool, Bool),
) {
  ticked = List.filled_by(sizes.size, size => size).filter(size => sizes[size].is_ticked)
  if ticked.is_empty() { return }
  proposal = Proposal {
    sizes: ticked.reversed(),
    text: "K {typed(sizes, only_ticked.0, size => size.knit)}",
    stitches: typed(sizes, only_ticked.1, size => size.stitches),
  }

  expect proposal.wordings(sizes.size) == sizes.map(size => {
    if size.is_ticked { some(says("K {size.knit}", stitches: size.stitches)) } else { none }
  })
}

test "the longest lines fit in a correction, and read back as they were" {
  (size_count, digits) = (each(1..=max_sizes), each(1, 3, 399))
  wordings = List.filled_by(size_count, size => {
    number = "{size % 10}".repeat(digits)
    says("k{number}".repeat(400 / (digits + 1)), stitches: 9_999 - size)
  })

  sheet = one_row(wordings)
  expect variants_of(sheet, first_row, sheet.sizes()) is [line]
    and Proposal { sizes: line.sizes, text: line.text, stitches: line.stitches }.wordings(
      size_count
    ) == wordings.map(wording => some(wording))
}

expect Proposal { sizes: [3], text: "K", stitches: "4" }.wordings(3) fails e
  and e.message == "Tick at least one size."

expect Proposal { sizes: [0], text: "K 1 (2)", stitches: "4" }.wordings(3) fails e
  and e.message == "“1 (2)” has 2 numbers for 3 sizes."

test "numbers are for the sizes that they fit, and a lone one is shared unless the sizes differ" {
  (ticked, opened, all) = ([0, 3][..], [0, 1, 3][..], [0, 1, 2, 3][..])
  was = each("K 8", "K 8 (9, 11)")
  expect numbering_of("K 1 (2)", was, ticked, opened, all) == ticked
  expect numbering_of("K 1 (2, 3)", was, ticked, opened, all) == opened
  expect numbering_of("K 1 (2, 3, 4)", was, ticked, opened, all) == all
  expect numbering_of("K 1 (2, 3, 4, 5)", was, ticked, opened, all).is_empty()
  expect numbering_of("Knit", was, ticked, opened, all) == all
  expect numbering_of("K 1", was, ticked, opened, all) == if was == "K 8" { all } else { ticked }
}

test "a split first number is named, even if the lists are for just the ticked sizes" {
  expect Proposal { sizes: [0, 1], text: "K 1 (2), rib 2 1/2 (3)", stitches: "4" }.wordings(
    3
  ) fails e and e.message.starts_with("“/2 (3)” may begin partway through a number.")
}
