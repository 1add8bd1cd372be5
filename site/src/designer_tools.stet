// What a designer can do to her published pattern, besides correcting it.
import calls
import editing { Draft }
import router
import widgets/dialog
import ../../src/drafts
import ../../src/patterns { Published }
import ./details_fields { DetailsFields }

pub view DesignerTools(pattern: Published) {
  live decision = calls.deciding_on(pattern.listing)
  live is_retired = pattern.listing.is_retired
  var is_editing = false

  <div class="row">
    <button on.click={@is_editing = true}>"Edit details"</button>
    <button
      on.click={
        id = await Server.drafts.copy_pattern(pattern.id)
        router.push("/drafts/{id}")
      }
    >
      "Copy to a new draft"
    </button>
    <button on.click={await Server.patterns.set_retired(@decision.seen, not @is_retired)}>
      if @is_retired { "Bring it back" } else { "Retire" }
    </button>
  </div>
  if @is_editing {
    <DetailsForm pattern={pattern} on.close={@is_editing = false}/>
  }
}

view DetailsForm(pattern: Published, on.close) {
  var draft = Draft.of(pattern.details)

  <dialog.Dialog aria-label="Details" on.close={on.close()}>
    <form
      edits={edit @draft}
      key={pattern.id}
      on.submit={
        await Server.patterns.save_details(pattern.id, form)
        on.close()
      }
    >
      <h2>"Details"</h2>
      <DetailsFields details={edit @draft}/>
      <footer>
        <button type="button" on.click={on.close()}>"Cancel"</button>
        <button class="primary">"Save details"</button>
      </footer>
    </form>
  </dialog.Dialog>
}
