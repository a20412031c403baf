.aim { display: grid; gap: 0.5rem; padding-top: 0.7rem; border-top: 1px solid var(--line); outline: none; }
label { display: flex; align-items: center; justify-content: space-between; }
input { width: 7rem; }
.keep { justify-self: end; min-width: 7rem; }

.advice { display: flex; flex-wrap: wrap; gap: 0.4rem; align-content: start; min-height: 3.5rem; }
p { flex-basis: 100%; margin: 0; }
p:not(.found, .success, .danger) { color: var(--muted-foreground); }
