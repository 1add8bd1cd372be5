// A pattern as it would be printed, with every size together and the corrections written in.
import icons { Icon }
import ../../share/guide { Place }
import ../../share/variants { graded_repeats, name_sizes, quote_count, Variant, variants_of }
import ../../src/patterns { Published }
import ./correction_form { CorrectionForm }

pub view WrittenLines(pattern: Published) {
  <p class="muted">
    "Numbers are for these sizes, in order: {pattern.sheet.size_names().join(", ")}."
  </p>
  for block, written in pattern.sheet.grades[0].blocks key block {
    repeats = graded_repeats(pattern.sheet, block)
    <div class="block" class.repeated={repeats != "1"}>
      <div class="row">
        <h2>{written.name}</h2>
        if repeats != "1" { <span class="badge primary">"Work {repeats} times"</span> }
      </div>
      <ol>
        for line in 0..written.lines.size {
          <Line pattern={pattern} place={Place { block, line }}/>
        }
      </ol>
    </div>
  }
}

view Line(pattern: Published, place: Place) {
  live name = pattern.sheet.line_name(place)
  live variants = variants_of(pattern.sheet, place, pattern.sheet.sizes_knitting(place))
  var correcting: Variant? = none

  <li>
    for index, variant in @variants key index {
      sizes = name_sizes(pattern.sheet, variant.sizes)
      <div class="variant">
        <span class="muted number">
          if index == 0 { "{place.line + 1}" }
        </span>
        <p>
          if variant.sizes.size < pattern.sheet.grades.size { <b>"{sizes}: "</b> }
          "{variant.text} " <span class="muted">{quote_count(variant.stitches)}</span>
        </p>
        if pattern.may_change {
          <button
            class="small"
            aria-label="Correct {@name} for {sizes}"
            on.click={@correcting = variant}
          >
            <Icon name={icons.pencil}/>"Correct"
          </button>
        }
      </div>
    }
    if @correcting is some(variant) {
      <CorrectionForm
        pattern={pattern}
        place={place}
        start={variant}
        on.close={@correcting = none}
      />
    }
  </li>
}
