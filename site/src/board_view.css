.panels { display: grid; grid-template-columns: repeat(auto-fit, minmax(min(100%, 17rem), 1fr)); gap: 1rem }
.panel { display: grid; grid-template-columns: minmax(0, 1fr); gap: 0.5rem; align-content: start }
.panel > * { margin: 0 }
.panel li:last-child { padding-bottom: 0 }
.panel h2 { display: flex; align-items: center; gap: 0.5rem; font-size: 0.95rem }
.panel h2 :global(svg) { color: var(--muted-foreground) }
li { flex-wrap: nowrap; align-items: start; overflow-wrap: anywhere }
li > div > small { white-space: normal }
li > div > a { font-weight: 600; color: inherit; text-decoration: none }
li > div > a:hover { text-decoration: underline }
li > :global(:is(.badge, .button)) { flex: none }
.alert { overflow-wrap: anywhere }
