expect read("K10 (12, 14), p2, k 3(4,5).", 3) == ["K10, p2, k 3.", "K12, p2, k 4.", "K14, p2, k 5."]
expect read("Work to 10.5 (11) cm — 4.", 2) == ["Work to 10.5 cm — 4.", "Work to 11 cm — 4."]
expect read("(k 3 (4)) twice", 2) == ["(k 3) twice", "(k 4) twice"]
expect read("K 10 (12)", 3) fails Mistake { message: "“10 (12)” has 2 numbers for 3 sizes." }

test "brackets that aren't a list of numbers are left alone" {
  text = each("", "K2 (3 times)", "K1 (k2, p2) 4 times", "K1 (", "K1 (2,")
  expect read(text, 2) == [Text(text), Text(text)]
}

expect write(["K10, p2", "K12, p2", "K12, p2"]) == "K10 (12, 12), p2"
expect differ_only_in_numbers("K10, p2", "K8, p3") and not differ_only_in_numbers("K2", "P2")

test "what's written reads back" (first: (u8, u8), rest: List<(u8, u8)>) {
  texts = ([first] + rest).map(((a, b)) => "(K{a}), k2tog, p{b}.")
  expect read(write(texts), texts.size) == texts
}

test "any text is read or refused" (text: Text) {
  texts = read(text, 2) catch _ { return }
  expect texts.size == 2
}
