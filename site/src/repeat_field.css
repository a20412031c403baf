.repeat { display: grid; grid-column: 1 / -1; gap: 0.4rem; }
label { display: flex; align-items: center; justify-content: space-between; }
input { width: 7rem; }
p { margin: 0; }
