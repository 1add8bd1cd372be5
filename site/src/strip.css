.ahead { --yarn: var(--accent) }
.kept { --yarn: var(--chart-1) }
.undo { --yarn: var(--destructive) }
.pins { --yarn: var(--foreground) }

.strip { display: block; width: 100%; height: .9rem }
.pinned { height: 1.75rem }
rect { fill: var(--yarn) }
path { stroke: var(--yarn); stroke-width: 2; vector-effect: non-scaling-stroke }

figure { display: grid; gap: .5rem; margin: 0 }
figcaption { --gap: .25rem 1rem; color: var(--muted-foreground); font-size: .85rem }
span::before { content: ""; display: inline-block; width: .7rem; height: .7rem; margin-inline-end: .35rem; background: var(--yarn) }
span.pins::before { width: 2px }
