.counter { padding: 1.5rem }
.next-row { --gap: .75rem }
.next-row h2 { font-size: 2.4rem; line-height: 1.1 }
h2 small { display: inline; font-size: 1.2rem; font-weight: 400 }

/* The room for two lines keeps the button from moving at most rows. */
.instruction { min-height: 2lh; font-size: 1.5rem; line-height: 1.35; overflow-wrap: anywhere }
.own-count { padding: .5rem .75rem; border-radius: var(--radius); background: var(--warning-soft) }
.done { width: 100%; min-height: 3.5rem; font-size: 1.2rem }
.earlier { display: grid; gap: .5rem; justify-items: start; padding: .85rem 1rem; border-radius: var(--radius); background: var(--warning-soft) }
label { overflow-wrap: anywhere }
