import ./guide { cuff, says }

// Only the large cuff has a gusset.
pub fn cuffs() -> Sheet {
  var large = Grade { name: "L", blocks: cuff().blocks }
  large.blocks[2].repeats = 2
  Sheet { grades: [Grade { name: "S", blocks: cuff().blocks }, large] }
}

pub fn correction(place: Place, take wordings: List<Wording?>) -> Correction {
  Correction { place, wordings, reason: "", posted_at: Moment.epoch() }
}

const knit = Place { block: 1, line: 0 }
const gusset = Place { block: 2, line: 0 }

fn fix_counts(sheet: Sheet) -> List<Int> { sheet.sizes().map(size => sheet.guide(size).fixes.size) }

test "a correction reaches only the sizes that it's for" {
  var sheet = cuffs()
  expect sheet.correct(correction(knit, [none, says("Rib")]))
  expect fix_counts(sheet) == [0, 1]
  expect sheet.wording(0, knit) == says("Knit") and sheet.wording(1, knit) == says("Rib")
  expect sheet.wording_after(0, 1, knit) == says("Knit")
}

test "a size is left out if its line already reads that way, or if it skips the block" {
  var sheet = cuffs()
  expect sheet.correct(correction(knit, [says("Knit"), says("Rib")]))
  expect sheet.correct(correction(gusset, [says("M1"), says("M1")]))
  expect fix_counts(sheet) == [0, 2]
  expect sheet.correct(correction(knit, [says("Rib"), says("Rib")]))
  expect fix_counts(sheet) == [1, 2]
}

test "nothing is posted if nothing would change, or there's no such line" {
  var sheet = cuffs()
  place = each(knit, Place { block: 1, line: 2 }, Place { block: -1, line: 0 })
  expect not sheet.correct(correction(place, [says("Knit"), says("Knit"), says("Rib")]))
  expect sheet == cuffs()
}
