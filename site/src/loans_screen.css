.direction { display: grid; flex: none; place-items: center; width: 1.75rem; height: 1.75rem; border-radius: 50%; background: var(--success-soft); color: var(--success) }
.direction.lending { background: var(--selected); color: var(--primary-text) }
.agreed { white-space: pre-line }
.agreed b { font-weight: 600 }
.progress { display: grid; gap: 0.15rem; justify-items: start }
.progress > small { color: var(--muted-foreground) }
.steps { display: flex; flex-wrap: wrap; gap: 0.25rem; justify-content: end; padding-block: 0.4rem }

/* A partner's cell is as wide as its longest word, so only one that no phone has room for is split. */
.firm-card > .two-lines > * { max-width: 15rem; overflow-wrap: break-word }
