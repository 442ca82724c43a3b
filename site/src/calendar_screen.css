.calendar :global(:is(th, td):not(:first-child)) { min-width: 1.7rem; padding: 1px; text-align: center }
.calendar :global(:is(th, td):first-child) { padding-block: 0.3rem }
.calendar :global(table) { width: 100% }

.date { font-weight: 400; line-height: 1.3 }
.date > * { display: block }
.date small { font-size: 0.7rem }
.date b { padding-block: 0.15rem; border-radius: 0.3rem; color: var(--foreground); font-weight: 600 }
.weekend b { color: var(--muted-foreground); font-weight: 400 }
.date[aria-current] b { background: var(--foreground); color: var(--background) }

.day { display: grid; place-items: center; height: 2.4rem; border-radius: 0.3rem; font-size: 0.78rem; font-variant-numeric: tabular-nums }
.level-idle { background: var(--secondary); color: var(--muted-foreground) }
.level-busy { background: color-mix(in oklab, var(--primary) 28%, var(--card)) }
.level-empty { background: var(--primary); color: var(--primary-foreground) }
.level-short { background: var(--destructive-fill); color: var(--destructive-foreground); font-weight: 700 }

.legend { display: flex; flex-wrap: wrap; gap: 0.25rem 1rem; margin-block: 0; padding: 0; list-style: none; font-size: 0.85rem; color: var(--muted-foreground) }
.legend li { display: flex; align-items: center; gap: 0.4rem; margin: 0 }
.legend .day { width: 0.9rem; height: 0.9rem }

@media (width < 48rem) {
  .calendar :global(:is(th, td):first-child) { min-width: 8rem; font-size: 0.85rem; white-space: normal }
}
