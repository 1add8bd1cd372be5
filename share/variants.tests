import ./count { Count }
import ./proposal { Proposal }
import ./samples { all_sizes, first_row, one_row }

fn parted(counts: [Count]) -> Text {
  sheet = one_row(counts.map(count => Wording { text: "Knit.", count }))
  variants_of(sheet, first_row, all_sizes)
    .map(it => "{it.sizes.map(size => "SML"[size..size + 1]).join("")}: {it.stitches}")
    .join(" / ")
}

test "a total parts from a change, and a gain from a loss" {
  expect parted([:change(-20), :total(8), :change(-24)]) == "SL: -20 (24) / M: 8"
  expect parted([:change(2), :change(-2), :change(4)]) == "SL: +2 (4) / M: -2"
  expect parted([:total(0), :change(0), :total(2)]) == "SL: 0 (2) / M: +0"
}

test "a change of zero goes with either sign, but doesn't join the two" {
  expect parted([:change(-20), :change(0), :change(-24)]) == "SML: -20 (0, 24)"
  expect parted([:change(0), :change(-2), :change(2)]) == "SM: -0 (2) / L: +2"
  expect parted([:change(2), :change(-2), :change(0)]) == "SL: +2 (0) / M: -2"
}

test "each size is in one variant, which reads back with that size's own count" {
  choices: List<Count> = [:total(0), :total(2), :change(0), :change(2), :change(-2), :change(-3)]
  counts = [choices[each(0..6)], choices[each(0..6)], choices[each(0..6)]]
  wordings = counts.map(count => Wording { text: "Knit.", count })
  variants = variants_of(one_row(wordings), first_row, all_sizes)
  expect variants.flat_map(variant => variant.sizes).sorted() == [0, 1, 2]
  for variant in variants {
    Variant { sizes, text, stitches } = variant
    for size in sizes {
      proposal = Proposal { sizes: [size], text, stitches, stitches_for: sizes }
      expect proposal.wordings(3)[size] == wordings[size]
    }
  }
}
