.filled { display: inline-flex; align-items: center; gap: 0.6rem; white-space: nowrap }
progress { width: 5rem }
