.gained { --tone: var(--right) }
.lost { --tone: var(--wrong) }
.stayed_right { --tone: color-mix(in srgb, var(--right) 35%, var(--card)) }
.stayed_wrong { --tone: color-mix(in srgb, var(--muted-foreground) 35%, var(--card)) }

.score { font-weight: 650; font-variant-numeric: tabular-nums }
.up { color: var(--right) }
.down { color: var(--wrong) }
.badge { flex: none }
.badge.gained, .badge.lost { background: color-mix(in srgb, var(--tone) 14%, var(--card)); color: var(--tone) }

.tally { --gap: 0.75rem }

.flow-chart { display: grid; gap: 0.4rem; max-width: 26rem; margin: 0 }
figcaption { display: flex; justify-content: space-between; color: var(--foreground) }
figcaption > span { display: grid }
figcaption > span:last-child { text-align: end }
.flow-chart svg { width: 100%; height: auto }
path { fill: var(--tone); fill-opacity: 0.8 }
.post-right { fill: var(--right) }
.post-wrong { fill: var(--muted-foreground) }

.counts { display: grid; gap: 0.3rem; margin: 0 }
.counts > div { display: flex; align-items: center; gap: 0.5rem }
.counts > div::before { content: ""; width: 0.75rem; height: 0.75rem; border-radius: 3px; background: var(--tone) }
.counts dt { flex: 1; margin: 0; font-weight: 400 }
.counts dd { margin: 0; font-weight: 650; font-variant-numeric: tabular-nums }

.rise { display: grid; grid-column: 1 / -1; grid-template-columns: minmax(0, 1fr) 6rem; align-items: center; gap: 1rem; padding-left: 6px }
.rise svg { width: 100%; overflow: visible }
.rise small { text-align: end; white-space: nowrap }
.rise line { stroke: var(--border); stroke-width: 2 }
.rise .moved { stroke: currentColor; stroke-width: 3 }
.rise circle { fill: currentColor }
.rise .before { fill: var(--card); stroke: currentColor; stroke-width: 2 }
