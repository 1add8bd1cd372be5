// The first screen, which lists a knitter's projects with those that need attention first.
import icons { Icon }
import ../../src/projects { ListedProject }
import ./layout { Shell }
import ./strip { Strip }
import ./swatch { Swatch }

view KnittingScreen() at "/" in Shell {
  live listed = await Server.projects.list()

  <title>"Your knitting"</title>
  <header>
    <hgroup>
      <h1>"Your knitting"</h1>
      <p>"Only you can see your projects."</p>
    </hgroup>
  </header>
  if @listed.is_empty() {
    <div class="empty">
      <Icon name={icons.volleyball}/>
      <h2>"Nothing on your needles yet"</h2>
      <p>"Save your size and your row, and you'll see just the corrections that matter to you."</p>
      <a class="button primary" href="/patterns">"Choose a pattern"</a>
    </div>
  }
  <ul class="tiles">
    for project in @listed.sorted_by(it => (it.rows_to_undo == 0, it.rows_done == it.row_count)) {
      <ProjectTile project={project}/>
    }
  </ul>
}

view ProjectTile(project: ListedProject) {
  <li class="tile">
    <Swatch colourway={project.colourway}/>
    <div>
      <h2><a href="/projects/{project.id}">{project.title}</a></h2>
      <p class="muted">
        if not project.label.is_blank() { "{project.label} · " }
        "Size {project.size_name} · {project.rows_done} of {project.row_count} rows"
      </p>
      <Strip
        row_count={project.row_count}
        rows_done={project.rows_done}
        rows_to_undo={project.rows_to_undo}
      />
      <p class="badges">
        if project.is_retired { <span class="badge warning">"Retired"</span> }
        if project.rows_to_undo > 0 {
          <span class="badge danger">
            "{project.rows_to_undo.with_noun("row", "rows")} to undo"
          </span>
        }
        if project.corrections_ahead > 0 {
          <span class="badge warning">
            "{project.corrections_ahead.with_noun("correction", "corrections")} ahead"
          </span>
        } else if project.rows_to_undo == 0 {
          if project.rows_done == project.row_count {
            <span class="badge success">"Finished"</span>
          } else if not project.is_retired {
            <span class="badge success">"All clear"</span>
          }
        }
      </p>
    </div>
  </li>
}
