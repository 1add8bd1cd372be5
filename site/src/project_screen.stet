// One project: the row to knit next, and the corrections for its size.
import ../../share/board
import ../../share/work { Work }
import ../../src/projects
import ./board_view { Board, Verdict }
import ./counter { Counter }
import ./layout { Shell }
import ./rows_table { RowsTable }
import ./strip { StripWithKey }
import ./swatch { Swatch }

view ProjectScreen(id: Text) at "/projects/{id}" in Shell {
  live project = await Server.projects.one(id)
  live work = Work(@project.guide, @project.knitted)
  live notices = board.notices(@work)

  <title>{@project.details.title}</title>
  <header>
    <div class="band wide-only"><Swatch colourway={@project.details.colourway} width={49}/></div>
    <hgroup>
      <h1>{@project.details.title}</h1>
      <p>
        "Size {@project.size_name} · "
        <a href="/patterns/{@project.pattern_id}">"See the pattern"</a>
      </p>
    </hgroup>
  </header>
  <Verdict position={@project.position} work={@work}/>
  <div class="workbench">
    <div class="stack">
      <Counter project={@project} work={@work}/>
      <StripWithKey work={@work} pins={@notices.flat_map(notice => notice.rows)}/>
    </div>
    <Board project={@project} work={@work} notices={@notices}/>
  </div>
  <section>
    <h2>"Every row in your size"</h2>
    <RowsTable guide={@project.guide} knitted={@project.knitted}/>
  </section>
}
