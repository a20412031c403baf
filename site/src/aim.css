.aim { display: grid; gap: 0.5rem; padding-top: 0.7rem; border-top: 1px solid var(--line); outline: none; }
label { display: flex; align-items: center; justify-content: space-between; }
input { width: 7rem; }
