@import "stet/look";

/* Indigo on undyed wool. `stet doc PAGE-PARTS.look` has the look's settings and classes. */
@palette { color: #27567d; gray: warm }

:root {
  --font-heading: "Iowan Old Style", "Palatino Linotype", Palatino, Georgia, serif;
  --font-size: 1rem;
}

h1 { font-size: 2.1rem }
h2 { font-family: var(--font-heading); font-size: 1.45rem }
p, :is(.tile, .correction, .verdict, .counter) :is(h2, h3) { margin: 0 }
[role=tabpanel] { padding-top: 1rem }
.brand { font-family: var(--font-heading); font-size: 1.4rem }

/* A tile's link covers the whole of it. */
.tiles { display: grid; grid-template-columns: repeat(auto-fill, minmax(min(18rem, 100%), 1fr)); gap: 1.25rem; padding: 0; list-style: none }
.tile { position: relative; display: flex; flex-direction: column; margin: 0; overflow: hidden; border: 1px solid var(--border); border-radius: .75rem; background: var(--card) }
.tile:hover, .tile:focus-within { border-color: var(--primary); box-shadow: 0 4px 16px #0002 }
.tile > div { display: grid; gap: .4rem; justify-items: start; padding: 1rem 1.15rem 1.15rem; overflow-wrap: anywhere }
.tile h2 a { color: inherit; text-decoration: none }
.tile h2 a::after { content: ""; position: absolute; inset: 0 }
.badges { display: flex; flex-wrap: wrap; gap: .35rem; margin-top: .35rem }
.excerpt { display: -webkit-box; overflow: hidden; -webkit-box-orient: vertical; -webkit-line-clamp: 3 }

.band { overflow: hidden; border-radius: .75rem }

.correction { display: grid; gap: .6rem; padding: 1rem 1.15rem; border: 1px solid var(--border); border-inline-start: 4px solid var(--tone, var(--input)); border-radius: var(--radius); background: var(--card); overflow-wrap: anywhere }

/* A change is to one line, so it needs neither a count of paragraphs nor their spacing. */
.change > :first-child { display: none }
.change, .change :is(div, p) { margin: 0; padding: 0; border: 0; background: none }

.reason { font-size: .9rem }
.reason span { display: inline-block }

.rows-table td .badge { margin-inline: 0 }
.rows-table tr:has(.up-next) { --row-background: var(--selected); font-weight: 600 }

/* On a phone the block's name makes way for the instruction. */
@media (max-width: 40rem) {
  .rows-table tr > :nth-child(4) { display: none }
  .rows-table tr > * { padding-inline: .4rem }
}

.field-pairs { display: grid; grid-template-columns: repeat(auto-fit, minmax(min(100%, max(18rem, 40%)), 1fr)); gap: 1rem 1.5rem; align-items: start }

.sign-in { width: 100%; max-width: 24rem; margin-inline: auto }
.signed-out { visibility: hidden }
.sign-in-again { width: 26rem; border: 0; background: none; box-shadow: none }
.sign-in-again[open] { display: grid; gap: 1rem }
.sign-in-again > .row { order: -1 }
.sign-in-again::backdrop { background: var(--background) }
fieldset[name=code] { display: contents }
