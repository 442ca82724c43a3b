.owned { justify-items: end; white-space: normal }
.owned input { width: 5.5rem; text-align: end; font-variant-numeric: tabular-nums }
