.terms { display: flex; flex-flow: row wrap; gap: 0.5rem; align-items: start }
.terms > :global(div) { flex: 1 1 8rem; min-width: 0 }
.terms > :global(div:first-child) { flex: 0 0 5.5rem }
.terms > button { margin-top: 1.6rem }
.terms > :global(.form-error) { flex-basis: 100% }
.offer { padding: 0.75rem; border-radius: var(--radius); background: var(--muted); overflow-wrap: anywhere }
