import bytes
import codec
import ./samples { correction, cuffs, says }

const knit = Place { block: 1, line: 0 }
const gusset = Place { block: 2, line: 0 }

fn fix_counts(sheet: Sheet) -> List<Int> { sheet.sizes().map(size => sheet.guide(size).fixes.size) }

test "a correction reaches only the sizes that it's for" {
  var sheet = cuffs()
  sheet.correct(correction(knit, [none, says("Rib")]))
  expect fix_counts(sheet) == [0, 1]
  expect sheet.wording(0, knit) == says("Knit") and sheet.wording(1, knit) == says("Rib")
  expect sheet.wording_after(0, 1, knit) == says("Knit")
}

test "a size is left out if its line already reads that way, or if it skips the block" {
  var sheet = cuffs()
  sheet.correct(correction(knit, [says("Knit"), says("Rib")]))
  sheet.correct(correction(gusset, [says("M1"), says("M1")]))
  expect fix_counts(sheet) == [0, 2]
  sheet.correct(correction(knit, [says("Rib"), says("Rib")]))
  expect fix_counts(sheet) == [1, 2]
}

test "nothing is posted if nothing would change, or there's no such line" {
  var sheet = cuffs()
  place = each(knit, Place { block: 1, line: 2 }, Place { block: -1, line: 0 })
  expect sheet.correct(correction(place, [says("Knit"), says("Knit"), says("Rib")])) fails e
    and e == no_change
  expect sheet == cuffs()
}

// These are the bytes that the store wrote for a sheet, while every count was a total.
const older_sheet = [
  "821a302adda202df30ceb74153a103df30d8c711ed43526962a2028b6ad8f31828454b6e69742e004943",
  "617374206f66662e02414ca103df30d8c711ed43526962a2028b6ad8f3190f27454b6e69742e00494361",
  "7374206f66662e02a1048695baa641f92afa004062828b6ad8f3182c455075726c2ee082fc016e560000",
]

test "a sheet that was saved before there were changes has the same counts, as totals" {
  saved = codec.from_hex(older_sheet.join("")) else panic("it's hex")
  grades = [("S", 40), ("L", 9_999)].map(((name, stitches)) => {
    lines: List<Wording> = [says("Knit.", stitches), says("Cast off.", 0)]
    Grade { name, blocks: [Block { name: "Rib", repeats: 2, lines }] }
  })

  purled = correction(Place { block: 0, line: 0 }, [says("Purl.", 44), none])
  expect bytes.read_row<Sheet>(saved) == Sheet { grades, corrections: [purled] }
  expect not purled.is_rewording
}
