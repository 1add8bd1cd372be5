// A published pattern.
import locale
import router
import widgets/tabs
import ../../src/patterns { Published }
import ../../src/projects
import ./correction_log { CorrectionLog }
import ./designer_tools { DesignerTools }
import ./layout { Shell }
import ./size_tabs { SizeTabs }
import ./swatch { Swatch }
import ./written_lines { WrittenLines }

table Part    | label: Str {
  written     | "As written"
  rows        | "Row by row"
  corrections | "Corrections"
}

view PatternScreen(id: Text, edit show: Part = :written) at "/patterns/{id}" in Shell {
  live pattern = await Server.patterns.one(id)

  <title>{@pattern.details.title}</title>
  <div class="band"><Swatch colourway={@pattern.details.colourway} width={145}/></div>
  <div class="introduction">
    <About pattern={@pattern}/>
    if @pattern.listing.is_retired {
      <p class="card">
        "This pattern has been retired. If you've already cast on, you can finish it."
      </p>
    } else {
      <CastOnForm pattern={@pattern}/>
    }
  </div>
  <div>
    <tabs.Tabs
      id="parts"
      aria-label="Parts of the pattern"
      items={Part.all}
      selected={@show}
      on.select={@show = value}
    >
      view label(part) { {part.label} }
    </tabs.Tabs>
    <tabs.Panel id="parts">
      match @show {
        :written => <WrittenLines pattern={@pattern}/>
        :corrections => <CorrectionLog sheet={@pattern.sheet}/>
        :rows => <SizeTabs sheet={@pattern.sheet}/>
      }
    </tabs.Panel>
  </div>
}

view About(pattern: Published) {
  <div class="stack about">
    <hgroup>
      <h1>{pattern.details.title}</h1>
      <p>"By {pattern.designer} · Published {locale.moment_date(pattern.published_at)}"</p>
    </hgroup>
    <p>{pattern.details.description}</p>
    <p class="muted">{pattern.details.materials}</p>
    if pattern.may_change { <DesignerTools pattern={pattern}/> }
  </div>
}

view CastOnForm(pattern: Published) {
  <form
    class="card"
    on.submit={
      id = await Server.projects.start(pattern.id, form)
      router.push("/projects/{id}")
    }
  >
    <div>
      <label>
        "Your size"
        <select name="size" required>
          <option value="">"Choose a size"</option>
          for size, grade in pattern.sheet.grades key size {
            <option value="{size}">
              "{grade.name} ({pattern.sheet.guide(size).row_count().with_noun("row", "rows")})"
            </option>
          }
        </select>
      </label>
    </div>
    <button class="primary">"Cast on"</button>
    <small class="muted">
      "Already under way? You can set your row next. Nobody else sees it."
    </small>
  </form>
}
