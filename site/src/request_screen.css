.standing :global(.badge) { font-size: 1rem; letter-spacing: 0; vertical-align: middle }
