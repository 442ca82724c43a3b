.lines { display: grid; gap: 0.5rem; justify-items: start; margin: 0; padding: 0; border: 0 }
.line { display: grid; grid-template-columns: minmax(0, 1fr) clamp(4.5rem, 15%, 6.5rem) auto; gap: 0.25rem 0.5rem; align-items: start; width: 100% }
.line input { width: 100% }
.line > .status { grid-column: 1 / -1; margin-bottom: 0.35rem; font-size: 0.85rem }
