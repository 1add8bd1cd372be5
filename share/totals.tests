import ./samples { cuff, fix, gains, says }

test "a change runs on through every pass and block, until a total sets the count afresh" {
  shaping = [fix(1, 0, gains(2)), fix(1, 1, gains(-5)), fix(2, 0, gains(100))]
  expect of_rows(cuff().rows(), shaping) == [40, 42, 37, 39, 34, 36, 31, 0]
  expect of_rows(cuff().rows(), shaping + [fix(3, 0, gains(-1))]).last() == 30
  expect of_rows(cuff().rows(), shaping[..1]) == [40, 42, 40, 42, 40, 42, 40, 0]
}

test "the count starts from 0, and goes by each line's last fix" {
  fixes = [fix(0, 0, says("Cast on", stitches: 44)), fix(0, 0, gains(7)), fix(1, 0, gains(1))]
  expect of_rows(cuff().rows(), fixes)[..3] == [7, 8, 40]
}
