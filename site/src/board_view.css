.verdict { display: flex; flex-wrap: wrap; gap: .75rem 1.25rem; align-items: center; padding: 1.1rem 1.5rem; border-radius: .75rem; background: var(--destructive-soft) }
.verdict > div { flex: 1 1 12rem }
.verdict > :global(svg) { width: 2.25rem; height: 2.25rem; color: var(--destructive) }
.verdict h2 { color: var(--destructive); font-size: 1.9rem }
.verdict button { background: var(--destructive-fill); color: var(--destructive-foreground) }

.to_undo { --tone: var(--destructive) }
.ahead { --tone: var(--warning-mark) }
.knitted_right { --tone: var(--success-mark) }
.now { font-size: 1.15rem }
.difference { color: var(--muted-foreground); font-size: .9rem }
.last-correction { display: grid; gap: .35rem; padding-top: .6rem; border-top: 1px solid var(--border) }
