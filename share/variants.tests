import ./count { Count }

fn parted(counts: [Count]) -> Text {
  variants = variants_of(counts.map(count => some(Wording { text: "Knit.", count })))
  variants
    .map(it => "{it.sizes.map(size => "SML"[size..size + 1]).join("")}: {it.stitches}")
    .join(" / ")
}

test "a total parts from a change, and a gain from a loss" {
  expect parted([:change(-20), :total(8), :change(-24)]) == "SL: -20 (24) / M: 8"
  expect parted([:change(2), :change(-2), :change(4)]) == "SL: +2 (4) / M: -2"
  expect parted([:total(0), :change(0), :total(2)]) == "SL: 0 (2) / M: +0"
}

test "a change of zero goes with either sign, but doesn't join the two" {
  expect parted([:change(-20), :change(0), :change(-24)]) == "SML: -20 (0, 24)"
  expect parted([:change(0), :change(-2), :change(2)]) == "SM: -0 (2) / L: +2"
  expect parted([:change(2), :change(-2), :change(0)]) == "SL: +2 (0) / M: -2"
}
