// A designer's own drafts and patterns.
import icons { Icon }
import router
import ../../src/drafts
import ../../src/patterns
import ./catalogue_screen { PatternTile }
import ./layout { Shell }
import ./swatch { Swatch }

view StudioScreen() at "/studio" in Shell {
  live unfinished = await Server.drafts.list()
  live listed = await Server.patterns.list()
  live published = @listed.filter(pattern => pattern.may_change)

  <title>"Studio"</title>
  <header>
    <hgroup>
      <h1>"Studio"</h1>
      <p>"Write a pattern, or open a published one to correct it."</p>
    </hgroup>
    <form
      class="row"
      on.submit={
        id = await Server.drafts.add(form)
        router.push("/drafts/{id}")
      }
    >
      <div>
        <input
          name="title"
          aria-label="New pattern's title"
          placeholder="New pattern's title"
          required
        />
      </div>
      <button class="primary"><Icon name={icons.plus}/>"Start a draft"</button>
    </form>
  </header>
  <section>
    <h2>"Drafts"</h2>
    if @unfinished.is_empty() { <p class="empty">"You have no drafts."</p> }
    <ul class="tiles">
      for draft in @unfinished {
        <li class="tile">
          <Swatch colourway={draft.details.colourway}/>
          <div>
            <h2><a href="/drafts/{draft.id}">{draft.details.title}</a></h2>
            <span class="badge"><Icon name={icons.lock}/>"Only you can see this"</span>
          </div>
        </li>
      }
    </ul>
  </section>
  <section>
    <h2>"Published"</h2>
    if @published.is_empty() { <p class="empty">"You haven't published anything yet."</p> }
    <ul class="tiles">
      for pattern in @published { <PatternTile pattern={pattern}/> }
    </ul>
  </section>
}
