// Every correction to a pattern, newest first, for someone who is marking up a printed copy.
import locale
import ../../share/sheet { Sheet }
import ../../share/variants { name_sizes, Variant, variants_after }
import ./change { Change }

pub view CorrectionLog(sheet: Sheet) {
  if sheet.corrections.is_empty() { <p class="empty">"This pattern has had no corrections."</p> }
  <div class="stack">
    for age in 0..sheet.corrections.size {
      <Entry sheet={sheet} index={sheet.corrections.size - 1 - age}/>
    }
  </div>
}

view Entry(sheet: Sheet, index: Size) {
  live correction = sheet.corrections[index]
  live sizes = sheet.sizes().filter(size => @correction.for_size(size) is not none)

  <article class="correction">
    <div class="row">
      <h3>{sheet.line_name(@correction.place)}</h3>
      if @correction.is_rewording { <span class="badge">"Rewording"</span> }
      <span class="badge end">
        if @sizes.size == sheet.grades.size {
          "All sizes"
        } else {
          "Only {name_sizes(sheet, @sizes)}"
        }
      </span>
    </div>
    <Change
      was={graded_text(variants_after(sheet, index, @correction.place, @sizes))}
      now={graded_text(variants_after(sheet, index + 1, @correction.place, @sizes))}
    />
    <Reason reason={@correction.reason} posted_at={@correction.posted_at}/>
  </article>
}

fn graded_text(variants: [Variant]) -> Text { variants.map(variant => variant.line()).join("\n") }

pub view Reason(reason: Str, posted_at: Moment) {
  <p class="muted reason">
    if not reason.is_empty() { "“{reason}” " }
    <span>"Posted {locale.moment_date(posted_at)}"</span>
  </p>
}
