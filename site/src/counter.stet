// The row counter, which shows the next row in letters large enough to read from a lap.
import calls { Seen }
import icons { Icon }
import widgets/dialog
import ../../share/guide { Edition }
import ../../share/variants { line_text }
import ../../share/work { Work }
import ../../src/projects { OpenProject, Position }
import ./rows_table { block_and_pass }
import ./set_row_form { SetRowForm }

pub view Counter(project: OpenProject, work: Work) {
  live done = work.rows_done()
  var is_setting_row = false

  // The question is about one row, so it goes as soon as the counter moves, here or elsewhere.
  var asked_at: Position? = none

  fn move_to(rows_done: Int, edition: Edition) {
    // allow(unchecked-edit): the counter follows another device, and its button names the row.
    await Server.projects.move_to(Seen.of(project.position), rows_done, edition)
  }

  fn go_back() {
    // allow(unchecked-edit): this is taken before asking, so the answer can't apply to another row.
    seen = Seen.of(project.position)
    must_ask = work.state(@done - 1) is not :right
    if must_ask
        and not await dialog.confirm(
          "Have you really taken out row {@done}?",
          detail: "You knitted it from the wrong text. If you go back, the app will forget that.",
          accept: "I've taken it out",
          is_destructive: true,
        ) {
      return
    }

    await Server.projects.back_a_row(seen, must_ask)
  }

  <div class="card stack counter">
    if work.rows.get(@done) is some(row) {
      wording = work.wording(@done)
      texts = work.texts_since(project.reached_in, @done)
      <div class="stack next-row" aria-live="polite">
        <div class="row">
          <h2>"Row {@done + 1} " <small>"of {work.rows.size}"</small></h2>
          <span class="badge end">{block_and_pass(project.guide, row)}</span>
        </div>
        <p class="instruction">{wording.text}</p>
        <StitchCount work={work}/>
      </div>
      <button
        class="primary done"
        on.click={
          if texts.size > 1 {
            @asked_at = project.position
          } else {
            await move_to(@done + 1, work.latest_edition())
          }
        }
      >
        <Icon name={icons.check}/>"Row {@done + 1} done"
      </button>
      <EarlierTexts work={work} texts={texts}/>
      if @asked_at == project.position {
        <WhichTextForm
          work={work}
          texts={texts}
          on.knit={await move_to(@done + 1, value)}
          on.close={@asked_at = none}
        />
      }
    } else {
      <div class="stack next-row" aria-live="polite">
        <h2>"Off the needles"</h2>
        <p class="instruction">"You've knitted every row. Weel done!"</p>
      </div>
    }
    <div class="row">
      <button disabled={@done == 0} on.click={await go_back()}>
        <Icon name={icons.undo_2}/>"Back a row"
      </button>
      <button class="end" on.click={@is_setting_row = true}>"Set my row"</button>
    </div>
  </div>
  if @is_setting_row {
    <SetRowForm position={project.position} work={work} on.close={@is_setting_row = false}/>
  }
}

view StitchCount(work: Work) {
  (total, own) = (work.total(), work.own_total())

  <p class="muted">
    "{total.with_noun("stitch", "stitches")} at the end of this row"
    if work.wording(work.rows_done()).count is :change(gain) and gain != 0 {
      " ({Int(gain).abs().with_commas()} {if gain > 0 { "more" } else { "fewer" }})"
    }
  </p>
  if own < 0 {
    <p class="own-count">"Going by the text that you knitted from, you haven't enough stitches."</p>
  } else if own != total {
    <p class="own-count">
      "Going by the text that you knitted from, you'll have "
      <b>{own.with_noun("stitch", "stitches")}</b> "."
    </p>
  }
}

// A row takes a while, so a correction may have replaced the text that the knitter began it from.
view EarlierTexts(work: Work, texts: [Edition]) {
  index = work.rows_done()

  for edition in texts if work.wording_in(edition, index) != work.wording(index) {
    <div class="earlier" role="status">
      <p>"This row has been corrected since you reached it. It used to say:"</p>
      <p><b>{line_text(work.wording_in(edition, index))}</b></p>
    </div>
  }
}

// Nothing is chosen to begin with, since a wrong guess would hide an error or invent one.
view WhichTextForm(work: Work, texts: [Edition], on.knit: Edition, on.close) {
  live index = work.rows_done()

  fn save(edition: Edition) { await on.knit(edition) }

  <dialog.Dialog aria-label="Which text?" on.close={on.close()}>
    <form on.submit={await save(form)}>
      <h2>"Row {@index + 1} has been corrected"</h2>
      <fieldset name="edition">
        <legend>"Which text did you knit it from?"</legend>
        for edition in texts {
          wording = work.wording_in(edition, @index)
          <label>
            <input type="radio" name="edition" value={edition} required/>
            <span>
              {line_text(wording)}
              if wording == work.wording(@index) { " " <span class="badge">"Today's text"</span> }
            </span>
          </label>
        }
      </fieldset>
      <footer>
        <button type="button" on.click={on.close()}>"Cancel"</button>
        <button class="primary">"Save this row"</button>
      </footer>
    </form>
  </dialog.Dialog>
}
