// The dialog in which a designer corrects one line.
import calls
import editing { Draft }
import widgets/dialog
import widgets/toasts
import ../../share/guide { Place, Wording }
import ../../share/proposal { Proposal }
import ../../share/sheet { Sheet }
import ../../share/variants { graded_stitches, Variant }
import ../../src/corrections { ShownLine }
import ../../src/patterns { Published }
import ./change { Change, line_text }
import ./layout { Field }

pub view CorrectionForm(pattern: Published, place: Place, start: Variant, on.close) {
  live sheet = pattern.sheet
  live decision =
    calls.deciding_on(ShownLine { pattern_id: pattern.id, place, wordings: @sheet.wordings(place) })
  var draft = Draft<Proposal>.blank().preset((edit new) => {
    // The counts are for every size, since she may tick others than those that she opened.
    stitches = graded_stitches(pattern.sheet, place)
    new.set(Proposal { sizes: start.sizes, text: start.text, stitches })
  })

  <dialog.Dialog class="roomy" aria-label="Correct a line" on.close={on.close()}>
    <form
      edits={edit @draft}
      key={@sheet.line_name(place)}
      on.submit={
        await Server.corrections.post(@decision.seen, form)
        toasts.show("Correction posted", kind: :success)
        on.close()
      }
    >
      <h2>"Correct {@sheet.line_name(place)}"</h2>
      <fieldset>
        <legend>"Which sizes are wrong?"</legend>
        <div class="row">
          for size, grade in @sheet.grades key size {
            <label>
              <input type="checkbox" value={size} checked={edit @draft.sizes}/>{grade.name}
            </label>
          }
        </div>
      </fieldset>
      <div>
        <label>
          "Instruction" <textarea value={edit @draft.text} required autofocus></textarea>
        </label>
      </div>
      <Field label="Stitch count" value={edit @draft.stitches} required/>
      <Field label="Note for knitters" placeholder="What went wrong" value={edit @draft.reason}/>
      if @draft.value() is some(proposal) {
        <Effects sheet={@sheet} place={place} proposal={proposal}/>
      }
      <footer>
        <button type="button" on.click={on.close()}>"Cancel"</button>
        <button class="primary">"Post correction"</button>
      </footer>
    </form>
  </dialog.Dialog>
}

type Reading = read(List<Wording?>) | unreadable(Text)

fn try_reading(proposal: Proposal, size_count: Size) -> Reading {
  :read(proposal.wordings(size_count) catch mistake { return :unreadable(mistake.message) })
}

// What each size would be told.
view Effects(sheet: Sheet, place: Place, proposal: Proposal) {
  match try_reading(proposal, sheet.grades.size) {
    :unreadable(why) => <p class="alert warning">{why}</p>
    :read(wordings) => {
      <dl class="effects">
        for size, grade in sheet.grades key size {
          <dt>{grade.name}</dt>
          <dd>
            match (sheet.wording(size, place), wordings[size]) {
              (none, _) => <span class="muted">"Skips this block"</span>
              (some(was), some(now)) if was != now => <Change
                was={line_text(was)}
                now={line_text(now)}
              />
              else => <span class="muted">"No change, so won't be told"</span>
            }
          </dd>
        }
      </dl>
    }
  }
}
