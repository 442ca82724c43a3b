.direction { display: grid; flex: none; place-items: center; width: 1.75rem; height: 1.75rem; border-radius: 50%; background: var(--success-soft); color: var(--success) }
.direction.lending { background: var(--selected); color: var(--primary-text) }
.agreed { white-space: pre-line }
.agreed b { font-weight: 600 }
