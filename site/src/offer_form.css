.terms { display: flex; flex-flow: row wrap; gap: 0.5rem; align-items: end }
.terms > :global(div) { display: contents }
.terms :global(label) { flex: 1 1 8rem; min-width: 0 }
.terms :global(div:first-child > label) { flex: 0 0 5.5rem }
.terms :global(:is(.field-error, .form-error)) { order: 1; flex-basis: 100% }
.terms > button { align-self: end }
.offer { padding: 0.75rem; border-radius: var(--radius); background: var(--muted); overflow-wrap: anywhere }
.offer .status { white-space: normal }
.notes { display: grid; grid-template-columns: minmax(0, 1fr); gap: 0.5rem; margin: 0 }
.notes dt { font-size: 0.8rem; color: var(--muted-foreground) }
.notes dd { margin: 0 }
