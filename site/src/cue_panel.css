.cue { display: grid; gap: 0.4rem; padding-top: 0.5rem; border-top: 1px solid var(--line); outline: none; }
header { display: flex; flex-wrap: wrap; gap: 0.3rem; align-items: center; }
header p { flex: 1; }
p { margin: 0; }
small { color: var(--muted-foreground); }
.cue-status { font-weight: 600; white-space: nowrap; }
.keep { justify-self: end; min-width: 7rem; }
