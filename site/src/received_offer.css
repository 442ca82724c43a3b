.received { display: grid; grid-template-columns: minmax(0, 1fr) minmax(0, 1fr) 17rem; gap: 0.75rem 1.5rem; align-items: center; overflow-wrap: anywhere }
.received > :global(*) { margin: 0 }
.amount { font-size: 1.1rem }
form { display: flex; flex-flow: row wrap; gap: 0.5rem; align-items: center; justify-content: end }
form .status { flex: 1; white-space: normal }
form input { width: 4.5rem; text-align: end }
form > :global(:is(.field-error, .form-error)) { order: 1; flex-basis: 100%; text-align: end }

@media (width < 64rem) {
  .received { grid-template-columns: minmax(0, 1fr) }
  form { justify-content: start }
}
