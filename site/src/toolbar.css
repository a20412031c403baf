.row { --gap: 0.35rem; }
.play { min-width: 8rem; }

.beat {
  min-width: 5.5rem;
  color: var(--muted-foreground);
  font-variant-numeric: tabular-nums;
}

.tools { margin-left: auto; }
