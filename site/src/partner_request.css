.need { display: grid; grid-template-columns: minmax(0, 1fr) minmax(0, 1fr); gap: 1rem 2rem; align-items: start }
.need > * { margin: 0 }
.what, .answer { --gap: 0.75rem }
h3 { font-size: 1.2rem; overflow-wrap: anywhere }
.spare { color: var(--muted-foreground) }
.spare strong { font-size: 1.2rem; line-height: 1; color: var(--foreground) }

figure { display: grid; gap: 0.35rem; margin: 0 }
figcaption { font-size: 0.8rem }
.strip { display: flex; gap: 3px; margin: 0; padding: 0; list-style: none; font-size: 0.75rem; font-variant-numeric: tabular-nums }
.strip.dense { gap: 0 }
.strip li { --fill: color-mix(in oklab, var(--primary) 38%, var(--card)); display: grid; flex: 1; min-width: 0; margin: 0; text-align: center; color: var(--muted-foreground) }
.strip li.lowest { --fill: var(--primary); color: var(--foreground) }
.strip b { font-weight: 400 }
.lowest b { font-weight: 700 }
.strip small { padding-top: 0.15rem; font-size: 0.7rem; line-height: 1.2; color: var(--muted-foreground) }
.ends { display: flex; justify-content: space-between; color: var(--muted-foreground) }
.well { display: flex; align-items: end; height: 2.25rem; border-bottom: 1px solid var(--input) }
.bar { width: 100%; border-radius: 3px 3px 0 0; background: var(--fill) }
.dense .bar { border-radius: 0 }
.transport .bar { background: repeating-linear-gradient(135deg, var(--fill) 0 4px, transparent 4px 7px) }

@media (width < 48rem) { .need { grid-template-columns: minmax(0, 1fr) } }
