.advice { display: flex; flex-wrap: wrap; gap: 0.4rem; align-content: start; min-height: 3.5rem; }
p { flex-basis: 100%; margin: 0; }
p:not(.found, .success, .danger) { color: var(--muted-foreground); }
