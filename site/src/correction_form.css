.roomy { width: 44rem }
form { max-width: none }
.effects { display: grid; grid-template-columns: auto 1fr; gap: .35rem 1rem; align-items: baseline; padding: .75rem 1rem; border-radius: var(--radius); background: var(--muted); font-size: .9rem }
dt { color: var(--foreground); font-weight: 600 }
dd { margin: 0 }
fieldset .row { --gap: .5rem 1.5rem }
