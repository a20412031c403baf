section { display: grid; grid-template-columns: minmax(0, 1fr); gap: 0.65rem; outline: none; }
header { display: flex; gap: 0.1rem; align-items: center; margin-right: -0.4rem; }
header h2 { flex: 1; }
p { margin: 0; color: var(--muted-foreground); font-variant-numeric: tabular-nums; }

ul { display: grid; gap: 0.6rem; margin: 0.25rem 0; padding: 0; }
li { display: flex; gap: 0.6rem; align-items: center; margin: 0; }
li :global(svg) { flex: none; color: var(--lamp); }

.segmented { display: flex; flex: 1; width: 100%; }
.segmented button { flex: auto; gap: 0.3rem; padding-inline: 0.3rem; }
.swatch { flex: none; width: 0.6rem; height: 0.6rem; border-radius: 50%; background: var(--metal); }
.pour { display: flex; gap: 1rem; align-items: center; font-weight: 500; }

.pattern { display: grid; grid-template-columns: repeat(8, 1fr); gap: 0.3rem; font-size: 0.75rem; }

.pattern span {
  display: grid;
  place-content: center;
  aspect-ratio: 1;
  border-radius: 50%;
  background: var(--background);
  color: var(--muted-foreground);
}

.pattern .drip { background: var(--water); color: var(--background); font-weight: 700; }
