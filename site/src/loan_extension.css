.ask { display: grid; gap: 0.4rem; margin-top: 0.35rem; padding: 0.6rem; border-radius: var(--radius); background: var(--muted); white-space: normal }
.row { --gap: 0.25rem }
