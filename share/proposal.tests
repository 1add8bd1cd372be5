import ./guide { says }

test "numbers may be given for every size, or for those ticked, in the pattern's order" {
  (text, stitches) = each(("K 1 (2, 3)", "10 (20, 30)"), ("K 1 (3)", "10 (30)"))
  proposal = Proposal { sizes: [2, 0, 2, 7], text, stitches }
  expect proposal.wordings(3)
    == [some(says("K 1", stitches: 10)), none, some(says("K 3", stitches: 30))]
}

expect Proposal { sizes: [3], text: "K", stitches: "4" }.wordings(3) fails e
  and e.message == "Tick at least one size."

expect Proposal { sizes: [0], text: "K 1 (2)", stitches: "4" }.wordings(3) fails e
  and e.message == "“1 (2)” has 2 numbers for 3 sizes."
