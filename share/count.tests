test "counts are written with one sign, which a zero doesn't decide" {
  expect write_counts([:total(40), :total(0)]) == "40 (0)"
  expect write_counts([:change(2), :change(2)]) == "+2" and write_counts([:change(0)]) == "+0"
  expect write_counts([:change(0), :change(4)]) == "+0 (4)"
  expect write_counts([:change(0), :change(-22), :change(0)]) == "-0 (22, 0)"
}
