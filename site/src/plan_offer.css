.plan { display: grid; gap: 0.4rem; justify-items: start; outline: none; }
p, ul, li { margin: 0; }
ul { padding-left: 1.2rem; }
