// The patterns that a knitter can choose from.
import ../../src/patterns { Summary }
import ./layout { Shell }
import ./swatch { Swatch }

view CatalogueScreen() at "/patterns" in Shell {
  live published = await Server.patterns.list()
  live listed = @published.filter(pattern => not pattern.is_retired)

  <title>"Patterns"</title>
  <header>
    <hgroup>
      <h1>"Patterns"</h1>
      <p>"Choose one and save your size. Its corrections will find you."</p>
    </hgroup>
  </header>
  if @listed.is_empty() { <p class="empty">"No patterns have been published yet."</p> }
  <ul class="tiles">
    for pattern in @listed { <PatternTile pattern={pattern}/> }
  </ul>
}

pub view PatternTile(pattern: Summary) {
  <li class="tile">
    <Swatch colourway={pattern.details.colourway}/>
    <div>
      <h2><a href="/patterns/{pattern.id}">{pattern.details.title}</a></h2>
      <p class="muted">"By {pattern.designer}"</p>
      <p class="excerpt">{pattern.details.description}</p>
      <p class="badges">
        if pattern.is_retired { <span class="badge warning">"Retired"</span> }
        for size in pattern.sizes { <span class="badge">{size}</span> }
      </p>
    </div>
  </li>
}
