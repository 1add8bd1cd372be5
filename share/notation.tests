import ./guide { Place }
import ./proposal { Proposal }
import ./samples { hat_lines, three_sizes }

test "each size gets its own numbers and repeats" {
  hat = read(three_sizes, hat_lines)
  expect hat.size_names() == ["S", "M", "L"]
  expect hat.sizes().map(size => hat.guide(size).row_count()) == [7, 9, 12]
  expect hat.guide(1).blocks.map(block => block.name) == ["Start", "Brim", "Extra depth", "Crown"]
  expect hat.guide(1).rows()[7].published
    == Wording { text: "*K 9, k2tog* to end.", count: :total(80) }
}

test "pasted text may have odd spaces, and square brackets of its own" {
  scarf = read(" A ,B,", "\t[K1,  p1] 4\u{a0}(5) times. [ 8 (10) Sts ] \r\n")
  expect scarf.guide(1).rows()[0].published
    == Wording { text: "[K1, p1] 5 times.", count: :total(10) }
}

test "every kind of space reads as a plain one" {
  space = each("\u{a0}", "\u{2002}", "\u{2007}", "\u{2009}", "\u{202f}", "\u{3000}")
  line = "K 10 (12), turn."
  expect read("S, L", "{line.replace(" ", space)} [40 sts]") == read("S, L", "{line} [40 sts]")
}

test "a mistake is explained, with its line" {
  (lines, sentence) = each(
    ("K [4 sts]\n\nPurl.", "Line 3: End the row with its stitch count, as in [96 sts]."),
    ("Brim [4 times]", "Line 1: End the row with its stitch count, as in [96 sts]."),
    ("K [4 (5, 6) sts]", "Line 1: “4 (5, 6)” has 3 numbers for 2 sizes."),
    ("K [4.5 sts]", "Line 1: A stitch count is a whole number from 0 to 9999."),
    ("K [99999999999999999999 sts]", "Line 1: A stitch count is a whole number from 0 to 9999."),
    ("[4 sts]", "Line 1: Write an instruction of up to 400 characters."),
    ("# Rib [4 times", "Line 1: End the heading with its repeats, as in [4 times]."),
    ("# Rib [1000 times]", "Line 1: A block is worked from 0 to 999 times, as in [4 times]."),
    ("#", "Line 1: Give the block a name of up to 60 characters."),
    ("K [4 sts]\n# Rib", "There are no rows under “Rib”."),
    ("# Rib [1 (0) times]\nK [4 sts]", "Size L has no rows yet."),
  )
  expect read("S, L", lines) fails e and e.sentence() == sentence
}

test "a size has up to 5,000 rows" {
  edging = "# Edging [500 times]\n" + "K [4 sts]\n".repeat(10)
  expect read("Hap", edging).guide(0).row_count() == 5_000
  expect read("Hap", "K [4 sts]\n" + edging) fails e
    and e.message == "Size Hap has more than 5,000 rows."
}

test "a total outside the limits is refused, for its first size and then its first row" {
  (lines, start) = each(
    ("K [-4 sts]", "Line 1: In size S, row 1 would end with -4 stitches."),
    ("K [+10000 sts]", "Line 1: In size S, row 1 would end with 10,000 stitches."),
    ("K [4 sts]\nK [-4 (5) sts]\nK [+9 sts]", "Line 2: In size L, row 2 "),
    ("K [4 sts]\nK [-0 (5) sts]\nK [-5 sts]", "Line 3: In size S, row 3 "),
    ("\nK [4 sts]\n\n# Toe [9 times]\nK [+0 sts]\n\nK [-2 sts]", "Line 7: In size S, row 7 "),
    ("# Dart [0 (1) times]\nK [-4 sts]\n# Rib\nK [4 sts]", "Line 2: In size L, row 1 "),
    ("# Hap [999 times]\nK [+2147483647 sts]", "Line 2: In size S, row 1 "),
    ("K [-99999999999999999999 sts]", "Line 1: A change has "),
  )
  expect read("S, L", lines) fails e and e.sentence().starts_with(start)
}

expect read("S, s", "") fails e and e.message == "Two sizes have the same name."
expect read(" , ", "") fails e and e.message.starts_with("List from 1 to 12 sizes")

test "any text is read or refused" (sizes: Text, text: Text, count: Text) {
  found = read(sizes, "#{text} [2 times]\n{text} [{count} sts]") catch _ { return }
  expect found.guide(0).row_count() > 0
}

// ## Near misses

// Parts of an instruction, and how each reads in the second of three sizes.
table Phrase | typed: Str              | in_medium: Str     | is_fair: Bool {
  words      | "k2tog"                 | "k2tog"            | true
  graded     | "k 1 (2, 3)"            | "k 2"              | true
  lengths    | "1.5(2.5,3) in"         | "2.5 in"           | true
  round      | "(k1, p1) 3 times"      | "(k1, p1) 3 times" | true
  square     | "[slip 2 sts]"          | "[slip 2 sts]"     | true
  measure    | "10 cm (4 in)"          | "10 cm (4 in)"     | true
  foreign    | "(4 目)"                | "(4 目)"           | true
  aside      | "(80 sts)"              | "(80 sts)"         | true
  ordinal    | "[1st]"                 | "[1st]"            | true
  no_digit   | "[* sts] (*)"           | "[* sts] (*)"      | true
  nested     | "p (2 (k) 3)"           | "p (2 (k) 3)"      | true
  count      | "[80 sts]"              | ""                 | false
  counts     | "[ 1 (2, 3) Stitches ]" | ""                 | false
  one_stitch | "[1 ST]"                | ""                 | false
  squared    | "k 1 [2, 3]"            | ""                 | false
  dash       | "k 3 (-, 4)"            | ""                 | false
  no_comma   | "k 1 (2 3)"             | ""                 | false
  half       | "1½ (2, 3)"             | ""                 | false
  lone       | "k (4)"                 | ""                 | false
  second_run | "k 1 (2, 3) (4, 5)"     | ""                 | false
  boxed_run  | "k [1 (2, 3)]"          | ""                 | false
  outer      | "k (4 (-))"             | ""                 | false
}

type Phrases = List<Phrase> where 1 <= it.size <= 4

test "an instruction is refused just if it has a near miss, in a draft or a correction" (
  phrases: Phrases,
) {
  (before, after) = each(("", ""), ("(k ", ") twice"), ("[k ", "] twice"), ("k) ] ", " [ (1,"))
  text = before + phrases.map(phrase => phrase.typed).join("; ") + after
  wanted = before + phrases.map(phrase => phrase.in_medium).join("; ") + after
  (lines, proposal) = ("# Rib\n{text} [8 sts]", Proposal { sizes: [1], text, stitches: "8" })
  if phrases.all(phrase => phrase.is_fair) {
    expect read(three_sizes, lines).wording(1, Place { block: 0, line: 0 })?.text == wanted
    expect proposal.wordings(3)[1]?.text == wanted
  } else {
    expect read(three_sizes, lines) fails e and e.line == 2
    expect proposal.wordings(3) fails _
  }
}

test "a block's name is refused just if it has both a digit and the word time or times" {
  (word, is_time) = each(
    ("times", true),
    ("Time", true),
    ("(TIMES)", true),
    ("times.", true),
    ("Sometimes", false),
    ("timer", false),
    ("étimes", false),
    ("x", false),
  )
  (number, repeats) = (each("", "4", "4 ", "4 (5, 6) ", "4-", "４ "), each("", " [2 times]"))
  name = tidy(if each(true, false) { "Brim {number}{word}" } else { "{word} {number}" })
  lines = "# {name}{repeats}\nKnit. [8 sts]"
  if is_time and number != "" {
    expect read(three_sizes, lines) fails e and e.line == 1
  } else {
    expect read(three_sizes, lines).guide(1).blocks[0].name == name
  }
}

// The ways that a designer may write a number, with A and B for its digits.
const readable_numbers = ["A", "A.B"]

const other_numbers = [
  "A B/A",
  "A/B",
  "A B\u{2044}A",
  "A,B",
  "A·B",
  ".A",
  ",A",
  "·A",
  "A.B.A",
  "A,B.A",
]

type LaterNumbers = List<u8> where 1 <= it.size <= 3

test "each size reads just the number that she wrote for it, unless the line is refused" (
  digits: (u8, u8),
  later: LaterNumbers,
) {
  styles = readable_numbers[..] + other_numbers
  style = styles[each(0..styles.size)]
  numbers = [style.replace("A", "{digits.0}").replace("B", "{digits.1}")] + later.map(it => "{it}")
  (before, gap) = each(("", " "), ("Rib for ", ""), ("K2, ", "\u{a0}"), ("K 1/2, p", " "))
  text = "{before}{numbers[0]}{gap}({numbers[1..].join(", ")}) in."
  sizes = List.filled_by(numbers.size, size => size)
  wordings = if each(true, false) {
    names = sizes.map(size => "Size {size}").join(", ")
    read(names, "{text} [8 sts]").wordings(Place { block: 0, line: 0 }) catch _ { [] }
  } else {
    Proposal { sizes, text, stitches: "8" }.wordings(sizes.size) catch _ { [] }
  }

  if wordings.is_empty() {
    expect not readable_numbers.has(style)
  } else {
    for size, wording in wordings { expect wording?.text == "{before}{numbers[size]} in." }
  }
}
