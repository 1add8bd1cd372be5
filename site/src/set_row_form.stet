// For a knitter who has been working away from the counter, perhaps from a printed copy.
import calls
import locale
import widgets/dialog
import ../../share/variants { line_text }
import ../../share/work { Work }
import ../../src/projects { Position }
import ./layout { Field }

pub view SetRowForm(position: Position, work: Work, on.close) {
  live decision = calls.deciding_on(position)
  var rows_done: Int? = work.rows_done()
  live passed = work.fixes_before(@rows_done else 0)
  live asked = @passed.filter(index => not work.is_only_words(index))

  <dialog.Dialog aria-label="Your row" on.close={on.close()}>
    <form
      on.submit={
        await Server.projects.move_to(@decision.seen, form)
        on.close()
      }
    >
      <h2>"Where have you got to?"</h2>
      <Field
        label="Last row finished"
        name="rows_done"
        inputmode="numeric"
        value={edit @rows_done}
        required
        autofocus
      />
      if @asked.is_empty() {
        <input type="hidden" name="edition" value={work.latest_edition()}/>
      } else {
        // An answer is about one set of corrections, so another set has to be asked about afresh.
        <EditionChoice key={@asked} work={work} asked={@asked} newest={@passed[@passed.size - 1]}/>
      }
      <footer>
        <button type="button" on.click={on.close()}>"Cancel"</button>
        <button class="primary">"Save my row"</button>
      </footer>
    </form>
  </dialog.Dialog>
}

// Nothing is chosen to begin with, since a wrong guess would hide an error or invent one.
view EditionChoice(work: Work, asked: [Size], newest: Size) {
  <fieldset name="edition">
    <legend>"Some of those rows have been corrected. Which text did you knit from?"</legend>
    <label>
      <input type="radio" name="edition" value="0" required/>"As it was first published"
    </label>
    for index in asked {
      fix = work.fixes[index]
      is_last = index == asked.last()
      <label>
        <input
          type="radio"
          name="edition"
          value="{(if is_last { newest } else { index }) + 1}"
          required
        />
        if is_last {
          "As it reads now, with every correction"
        } else if work.next_pass(fix.place) is some(row) {
          "As it read once row {row + 1} was corrected to “{line_text(fix.wording)}”, "
          "on {locale.date_time(fix.posted_at)}"
        }
      </label>
    }
  </fieldset>
}
