.block { margin-top: 1.5rem }
ol { margin: .5rem 0 0; padding: 0; border-inline-start: 3px solid var(--border); list-style: none }
.repeated ol { border-color: var(--primary) }
li { margin: 0 }
.variant { display: grid; grid-template-columns: 1.5rem 1fr auto; gap: .75rem; align-items: baseline; padding: .4rem .5rem; overflow-wrap: anywhere }
.variant:hover { background: var(--muted) }
.variant p span { display: inline-block }
