// Writes a published pattern out again as its designer would type it, with the corrections in.
import ../share/guide { Place }
import ../share/sheet { Sheet }
import ../share/variants { graded_repeats, name_sizes, variants_of }

pub fn lines(sheet: Sheet) -> Text {
  var blocks = List<Text>()
  for block, written in sheet.grades[0].blocks {
    repeats = graded_repeats(sheet, block)
    heading = if repeats == "1" { "# {written.name}" } else { "# {written.name} [{repeats} times]" }
    rows = List.filled_by(written.lines.size, line => one_line(sheet, Place { block, line }))
    blocks.push("{heading}\n{rows.join("\n")}")
  }

  blocks.join("\n\n")
}

fn one_line(sheet: Sheet, place: Place) -> Text {
  variants = variants_of(sheet, place, sheet.sizes())
  if variants is [only] { return only.line() }

  // In a draft the sizes have to share their words. This line has no stitch count at its end, so it
  // can't be published until she has chosen.
  choices = variants.map(variant => "{name_sizes(sheet, variant.sizes)}: {variant.line()}")
  "{choices.join(" / ")} <- WRITE ONE LINE FOR ALL SIZES"
}
