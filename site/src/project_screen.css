.band { flex: none; width: 4.5rem; margin-inline-end: .5rem; --swatch-height: 4.5rem }
hgroup { flex: 1; overflow-wrap: anywhere }
.workbench { display: grid; grid-template-columns: repeat(auto-fit, minmax(min(24rem, 100%), 1fr)); gap: 1.5rem 2rem; align-items: start; padding-top: .5rem }
header { flex-wrap: nowrap }
.notes { padding: .85rem 1rem; border-radius: var(--radius); background: var(--secondary); white-space: pre-line; overflow-wrap: anywhere }
