.tally { display: grid; grid-template-columns: repeat(4, 1fr); gap: 0; margin: 0; padding: 0.6rem 0.4rem; }
.tally div { position: relative; display: flex; flex-direction: column-reverse; text-align: center; }

dt { color: var(--muted-foreground); font-size: 0.75rem; white-space: nowrap; }
dd { margin: 0; color: var(--water); font-size: 1.15rem; font-variant-numeric: tabular-nums; }

.tally div + div::before {
  content: "+";
  position: absolute;
  inset: 0.2rem auto auto -0.3em;
  color: var(--muted-foreground);
}

.tally div:nth-child(2)::before { content: "="; }
