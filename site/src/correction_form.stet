// The dialog in which a designer corrects one line.
import calls
import editing { Draft }
import widgets/dialog
import widgets/toasts
import ../../share/guide { Place, Wording }
import ../../share/proposal { numbering_of, Numbering, Proposal }
import ../../share/sheet { no_change, Sheet }
import ../../share/variants { graded_stitches, line_text, Variant }
import ../../src/corrections { ShownLine }
import ../../src/patterns { Published }
import ./change { Change }
import ./layout { Field }

pub view CorrectionForm(pattern: Published, place: Place, start: Variant, on.close) {
  live sheet = pattern.sheet
  live decision =
    calls.deciding_on(ShownLine { pattern_id: pattern.id, place, wordings: @sheet.wordings(place) })
  var draft = Draft<Proposal>.blank().preset((edit new) => {
    for_all = graded_stitches(pattern.sheet, place)
    new.set(Proposal {
      sizes: start.sizes,
      text: start.text,
      text_for: start.sizes,
      stitches: for_all else start.stitches,
      stitches_for: if for_all is none { start.sizes } else { pattern.sheet.sizes() },
    })
  })

  fn numbering(typed: Str, was: Str) -> Numbering {
    ticked = (@draft.sizes.value() else []).sorted()  // The draft has them as they were clicked.
    numbering_of(typed, was, ticked, start.sizes, @sheet.sizes())
  }

  fn number_text() {
    @draft.text_for.set(numbering(@draft.text.text(), start.text))
  }

  fn number_stitches() {
    @draft.stitches_for.set(numbering(@draft.stitches.text(), start.stitches))
  }

  // She may type before she ticks. But once numbers have their sizes, no tick can give them others.
  fn number_the_rest() {
    if @draft.text_for.is_empty() { number_text() }
    if @draft.stitches_for.is_empty() { number_stitches() }
  }

  <dialog.Dialog class="roomy" aria-label="Correct a line" on.close={on.close()}>
    <form
      edits={edit @draft}
      key={@sheet.line_name(place)}
      on.submit={
        await Server.corrections.post(@decision.seen, form)
        toasts.show("Correction posted", kind: :success)
        on.close()
      }
    >
      <h2>"Correct {@sheet.line_name(place)}"</h2>
      <fieldset>
        <legend>"Which sizes are wrong?"</legend>
        <div class="row">
          for size in start.sizes {
            <label>
              <input
                type="checkbox"
                value={size}
                checked={edit @draft.sizes}
                on.change={number_the_rest()}
              />
              {@sheet.grades[size].name}
            </label>
          }
        </div>
      </fieldset>
      <div>
        <label>
          "Instruction"
          <textarea value={edit @draft.text} on.input={number_text()} required autofocus></textarea>
        </label>
      </div>
      <Field
        label="Stitch count"
        value={edit @draft.stitches}
        on.input={number_stitches()}
        required
      />
      <Field label="Note for knitters" placeholder="What went wrong" value={edit @draft.reason}/>
      <label>
        <input type="checkbox" checked={edit @draft.is_rewording}/>
        "Only a rewording: the knitting is the same"
      </label>
      if @draft.value() is some(proposal) {
        <Effects sheet={@sheet} place={place} proposal={proposal}/>
      }
      <footer>
        <button type="button" on.click={on.close()}>"Cancel"</button>
        <button class="primary">"Post correction"</button>
      </footer>
    </form>
  </dialog.Dialog>
}

// If it's allowed, this has how the line would then read in each size.
type Outcome = allowed(List<Wording?>) | refused(Text)

// Posts the correction to a copy of the sheet. That's never saved, so any date will do.
fn try_posting(sheet: Sheet, place: Place, proposal: Proposal) -> Outcome {
  corrected = proposal.post_to(sheet, place, Moment.epoch()) catch mistake {
    // The form opens with nothing changed, so that gets no warning until she posts it.
    if mistake == no_change { return :allowed(sheet.wordings(place)) }
    return :refused(mistake.message)
  }

  :allowed(corrected.wordings(place))
}

// What each size would be told.
view Effects(sheet: Sheet, place: Place, proposal: Proposal) {
  match try_posting(sheet, place, proposal) {
    :refused(why) => <p class="alert warning">{why}</p>
    :allowed(wordings) => {
      <dl class="effects">
        for size, grade in sheet.grades key size {
          <dt>{grade.name}</dt>
          <dd>
            match (sheet.wording(size, place), wordings[size]) {
              (none, _) => <span class="muted">"Skips this block"</span>
              (some(was), some(now)) if was != now => <Change
                was={line_text(was)}
                now={line_text(now)}
              />
              else => <span class="muted">"No change, so won't be told"</span>
            }
          </dd>
        }
      </dl>
    }
  }
}
