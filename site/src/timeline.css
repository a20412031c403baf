.timeline { padding-block: 0.6rem; }
header { display: flex; flex-wrap: wrap; gap: 0.25rem 1rem; align-items: center; }
header p { flex: 1; margin: 0; color: var(--muted-foreground); font-size: 0.8rem; }
select { width: auto; margin-left: auto; }
.nothing { margin: 1.5rem 0; color: var(--muted-foreground); text-align: center; }
.reach { margin: 0.4rem 0 0; color: var(--muted-foreground); font-size: 0.8rem; text-align: right; }

.ruler, .lane {
  display: grid;
  grid-template-columns: var(--names, 4.8rem) minmax(0, 1fr) 4.2rem;
  gap: 0.4rem;
  align-items: center;
  font-size: 0.78rem;
  font-variant-numeric: tabular-nums;
}

.cued :is(.ruler, .lane) { grid-template-columns: 4.8rem minmax(0, 1fr) 4.2rem 6.8rem; }
.lane :global(.cue-status) { text-align: right; }

.ruler { margin-top: 0.2rem; color: var(--muted-foreground); font-size: 0.7rem; }
.marks { display: grid; grid-template-columns: repeat(8, minmax(0, 1fr)); }
.marks span { padding-left: 0.2rem; border-left: 1px solid var(--line); }
.next { text-align: right; white-space: nowrap; }
.next :global(svg) { width: 0.75rem; height: 0.75rem; margin-right: 0.2rem; color: var(--muted-foreground); }

.lane { border-radius: 4px; }
.selected { background: #ffd08a14; box-shadow: -0.35rem 0 #ffd08a14, 0.35rem 0 #ffd08a14; }
.lane button { display: flex; gap: 0.4rem; align-items: center; justify-content: start; height: 100%; min-height: 0; padding: 0; }

.tag {
  width: 1.1rem;
  border-radius: 50%;
  background: var(--metal);
  color: #17110f;
  font-size: 0.68rem;
  font-weight: 700;
  line-height: 1.1rem;
  text-align: center;
}

.track { position: relative; cursor: pointer; }

.pointer {
  position: absolute;
  bottom: 0;
  padding: 0 0.3rem 1.5rem;
  border-left: 1px solid var(--lamp);
  background: linear-gradient(var(--lamp) calc(100% - 1.5rem), transparent 0);
  color: var(--background);
  font-weight: 700;
  pointer-events: none;
}

svg {
  display: block;
  width: 100%;
  height: 1.5rem;
  overflow: visible;
  background: linear-gradient(90deg, var(--line) 1px, transparent 0) 0 0 / 12.5%;
  box-shadow: 0 1px var(--line);
}

path { vector-effect: non-scaling-stroke; }
.unplayed { fill: var(--background); opacity: 0.85; }
.level { fill: var(--water); opacity: 0.3; }
.reachable { stroke: var(--lamp); stroke-width: 1.5; opacity: 0.8; }
.wanted { stroke: var(--lamp); stroke-width: 1.5; stroke-dasharray: 3; }
.cue-mark { stroke: var(--destructive); stroke-width: 3; }
.cue-mark.met { stroke: var(--success); }
.playhead { stroke: white; stroke-width: 1.5; }
.spills { stroke: var(--metal); stroke-width: 9; stroke-linecap: round; }

@media (width < 40rem) {
  .timeline { --names: 1.5rem; padding-inline: 0.6rem; }
  header p { flex-basis: 100%; order: 1; }
  .cued :is(.ruler, .lane) { grid-template-columns: var(--names) minmax(0, 1fr) 4.2rem; row-gap: 0; }
  .lane :global(.cue-status) { grid-column: 2; text-align: left; }
  .metal { display: none; }
  .marks span:nth-child(even) { visibility: hidden; }
  svg { height: 2rem; }
  .spills { stroke-width: 7; }
}
