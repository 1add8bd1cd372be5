// The row counter, which shows the next row in letters large enough to read from a lap.
import calls { Seen }
import icons { Icon }
import ../../share/guide { Edition }
import ../../share/work { Work }
import ../../src/projects { OpenProject }
import ./change { line_text }
import ./rows_table { block_and_pass }
import ./set_row_form { SetRowForm }

pub view Counter(project: OpenProject, work: Work) {
  live done = work.rows_done()
  var is_setting_row = false

  fn move_to(rows_done: Int, edition: Edition) {
    // allow(unchecked-edit): the counter follows another device, and its button names the row.
    await Server.projects.move_to(Seen.of(project.position), rows_done, edition)
  }

  <div class="card stack counter">
    if work.rows.get(@done) is some(row) {
      wording = work.wording(@done)
      <div class="stack next-row" aria-live="polite">
        <div class="row">
          <h2>"Row {@done + 1} " <small>"of {work.rows.size}"</small></h2>
          <span class="badge end">{block_and_pass(project.guide, row)}</span>
        </div>
        <p class="instruction">{wording.text}</p>
        <p class="muted">
          "{wording.stitches.with_noun("stitch", "stitches")} at the end of this row"
        </p>
      </div>
      <button class="primary done" on.click={await move_to(@done + 1, work.latest_edition())}>
        <Icon name={icons.check}/>"Row {@done + 1} done"
      </button>
      <EarlierTexts
        work={work}
        since={project.reached_in}
        on.knit={await move_to(@done + 1, value)}
      />
    } else {
      <div class="stack next-row" aria-live="polite">
        <h2>"Off the needles"</h2>
        <p class="instruction">"You've knitted every row. Weel done!"</p>
      </div>
    }
    <div class="row">
      <button disabled={@done == 0} on.click={await move_to(@done - 1, work.latest_edition())}>
        <Icon name={icons.undo_2}/>"Back a row"
      </button>
      <button class="end" on.click={@is_setting_row = true}>"Set my row"</button>
    </div>
  </div>
  if @is_setting_row {
    <SetRowForm position={project.position} work={work} on.close={@is_setting_row = false}/>
  }
}

// A row takes a while, so a correction may have replaced the text that the knitter began it from.
view EarlierTexts(work: Work, since: Edition, on.knit: Edition) {
  index = work.rows_done()

  for edition in work.fixes_before(index + 1)
      if edition >= since and work.wording_in(edition, index) != work.wording(index) {
    <div class="earlier" role="status">
      <p>"This row has been corrected since you reached it. It used to say:"</p>
      <p><b>{line_text(work.wording_in(edition, index))}</b></p>
      <button class="small" on.click={await on.knit(edition)}>"I knitted it the old way"</button>
    </div>
  }
}
