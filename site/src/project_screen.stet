// One project: the row to knit next, and the corrections for its size.
import calls
import icons { Icon }
import router
import widgets/dialog
import widgets/menus
import ../../share/board
import ../../share/work { Work }
import ../../src/projects { OpenProject }
import ./board_view { Board, Verdict }
import ./counter { Counter }
import ./layout { Shell }
import ./notes_form { NotesForm }
import ./rows_table { RowsTable }
import ./strip { StripWithKey }
import ./swatch { Swatch }

view ProjectScreen(id: Text) at "/projects/{id}" in Shell {
  live project = await Server.projects.one(id)
  live work = Work(@project.guide, @project.knitted)
  live notices = board.notices(@work)

  <title>{@project.details.title}</title>
  <Heading project={@project}/>
  if @project.is_retired {
    <div class="alert warning retired" role="status">
      <p>
        "This pattern has been retired. You can still finish it, but first "
        <a href="/patterns/{@project.pattern_id}">"see whether its designer says why"</a> "."
      </p>
    </div>
  }
  <Verdict position={@project.position} work={@work}/>
  <div class="workbench">
    <div class="stack">
      <Counter project={@project} work={@work}/>
      <StripWithKey work={@work} pins={@notices.flat_map(notice => notice.rows)}/>
      if not @project.notes.text.is_blank() { <p class="notes">{@project.notes.text}</p> }
    </div>
    <Board project={@project} work={@work} notices={@notices}/>
  </div>
  <section>
    <h2>"Every row in your size"</h2>
    <RowsTable guide={@project.guide} knitted={@project.knitted}/>
  </section>
}

view Heading(project: OpenProject) {
  live decision = calls.deciding_on(project.position)
  var is_editing = false

  fn remove() {
    detail = "Your row and your notes will be lost."
    if await dialog.confirm(
      "Remove this project?",
      detail: detail,
      accept: "Remove it",
      is_destructive: true,
    ) {
      await Server.projects.remove(@decision.seen)
      router.replace("/")
    }
  }

  <header>
    <div class="band wide-only"><Swatch colourway={project.details.colourway} width={49}/></div>
    <hgroup>
      <h1>{project.details.title}</h1>
      <p>
        if not project.notes.label.is_blank() { "{project.notes.label} · " }
        "Size {project.size_name} · "
        <a href="/patterns/{project.pattern_id}">"See the pattern"</a>
      </p>
    </hgroup>
    <menus.Menu class="icon" aria-label="Project menu">
      view label() { <Icon name={icons.ellipsis}/> }
      <menus.MenuItem on.click={@is_editing = true}>"Label and notes"</menus.MenuItem>
      <menus.MenuItem on.click={await remove()}>"Remove this project"</menus.MenuItem>
    </menus.Menu>
  </header>
  if @is_editing {
    <NotesForm project={project} on.close={@is_editing = false}/>
  }
}
