.row { --gap: 0.35rem; }
.play { min-width: 8rem; }

.beat {
  min-width: 5.5rem;
  color: var(--muted-foreground);
  font-variant-numeric: tabular-nums;
}

.tools { margin-left: auto; }
.own { padding-block: 0.3rem; white-space: normal; overflow-wrap: anywhere; }

@media (width < 40rem) {
  .tools { flex: 1 0 100%; justify-content: space-between; }
}
