import ../share/count { Count }
import ../share/model { DrawnPattern, Pick, refusal_of, Stitch }
import ../share/notation
import ../share/proposal { Proposal }
import ../share/samples { correction, crown, hat_lines, says, three_sizes }

test "a reprint has the same rows in each size, with corrected numbers" {
  var hat = notation.read(three_sizes, hat_lines)
  hat.correct(correction(crown, [none, says("*K 7, k2tog* to end.", stitches: 80), none]))
  wanted = notation.read(three_sizes, hat_lines.replace("(9, 10)", "(7, 10)"))
  size = each(0..3)
  expect notation.read(three_sizes, lines(hat)).guide(size).rows() == wanted.guide(size).rows()
}

test "a line whose sizes have different words has to be settled before it's published" {
  var hat = notation.read(three_sizes, hat_lines)
  hat.correct(correction(crown, [none, says("Ssk.", stitches: 80), none]))
  expect lines(hat).contains("S, L: *K 8 (10), k2tog* to end. [72 (88) sts] / M: Ssk. [80 sts]")
  expect notation.read(three_sizes, lines(hat)) fails e and e.line == 12
}

test "a size that skips a block keeps its own numbers, for when the copy has it work that block" {
  copied = lines(notation.read(three_sizes, hat_lines))
  deeper = notation.read(three_sizes, copied.replace("[0 (0, 1) times]", "[0 (1, 2) times]"))
  expect deeper.guide(1).rows()[7].published == says("Purl.", stitches: 88)
}

fn are_apart(a: Count, b: Count) -> Bool {
  match (a, b) {
    (:total(_), :change(_)) => true
    (:change(gain), :change(loss)) => gain > 0 and loss < 0
    else => false
  }
}

test "a reprint reads back as all that she typed, with each correction written over it" (
  drawn: DrawnPattern,
  corrections: List<(Pick, Pick, Stitch)>,
) {
  pattern = drawn.within_limits()
  var sheet = notation.read(pattern.typed_sizes(), pattern.typed_lines())
  var wanted = copy sheet.grades, knitters = pattern.knitters()
  for (line, ticked, stitch) in corrections {
    (place, proposal) = (pattern.place(line), pattern.proposal(ticked, stitch))
    if refusal_of(knitters, proposal.sizes, place, stitch) is not none { continue }
    for size in proposal.sizes { _ = knitters[size].correct(place, stitch) }
    typed = proposal.wordings(wanted.size)
    sheet.correct(correction(place, typed)) catch _ {}  // It may change nothing.
    for size, found in typed {
      edit block = wanted[size].blocks[place.block]
      if block.repeats > 0 and found is some(wording) { block.lines[place.line] = wording }
    }
  }

  words = wanted.map(grade => {
    grade.blocks.flat_map(block => block.lines.map(line => Text(line.text.cut(' ').0)))
  })

  counts = wanted.map(grade => grade.blocks.flat_map(block => block.lines.map(line => line.count)))
  has_parted = counts.any(a => counts.any(b => any i in 0..a.size { are_apart(a[i], b[i]) }))
  if words.all(it => it == words[0]) and not has_parted {
    expect notation.read(pattern.typed_sizes(), lines(sheet)).grades == wanted
  } else {
    expect notation.read(pattern.typed_sizes(), lines(sheet)) fails e
      and e.message.starts_with("End the row with its stitch count")
  }
}

test "a reprint reads back, or asks for one line, whatever numbers each size was given" (
  numbers: [(Bool, u8); 3],
) {
  mark = each(" ", "-", ".", "/", "\u{2044}", ",", "·", " 1/", ".5.")
  var hat = notation.read(three_sizes, hat_lines)
  for size, (is_longer, last) in numbers {
    text = "Rib {if is_longer { 3 } else { 2 }}{mark}{last % 3} in."
    wordings = Proposal { sizes: [size], text, stitches: "8" }.wordings(3)
    hat.correct(correction(crown, wordings))
  }

  if lines(hat).contains("WRITE ONE LINE") {
    expect mark is not " " | "-" | "."
  } else {
    expect notation.read(three_sizes, lines(hat)).wordings(crown) == hat.wordings(crown)
  }
}

test "a split number that an older release published is written as she typed it, and then refused" {
  var hat = notation.read(three_sizes, hat_lines)
  for size in 0..3 {
    hat.grades[size].blocks[3].lines[0] = says("Rib for 2 1/{size + 2} in.")
  }

  expect lines(hat).contains("\nRib for 2 1/2 (3, 4) in. [40 sts]\n")
  expect notation.read(three_sizes, lines(hat)) fails e and e.line == 12
}
