// A published pattern.
import locale
import ../../src/patterns { Published }
import ./layout { Shell }
import ./size_tabs { SizeTabs }

view PatternScreen(id: Text) at "/patterns/{id}" in Shell {
  live pattern = await Server.patterns.one(id)

  <title>{@pattern.details.title}</title>
  <About pattern={@pattern}/>
  <section>
    <h2>"Row by row"</h2>
    <SizeTabs sheet={@pattern.sheet}/>
  </section>
}

view About(pattern: Published) {
  <div class="stack about">
    <hgroup>
      <h1>{pattern.details.title}</h1>
      <p>"By {pattern.designer} · Published {locale.moment_date(pattern.published_at)}"</p>
    </hgroup>
    <p>{pattern.details.description}</p>
    <p class="muted">{pattern.details.materials}</p>
  </div>
}
