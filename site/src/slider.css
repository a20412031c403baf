label { grid-template-columns: 1fr auto; gap: 0 0.5rem; }
input { grid-column: 1 / -1; width: 100%; min-width: 0; margin: 0; }
.shown { color: var(--muted-foreground); font-weight: 400; font-variant-numeric: tabular-nums; }
