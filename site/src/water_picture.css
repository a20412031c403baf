.crack { fill: #5d84b8; stroke: #0c101a; stroke-width: 2; stroke-linejoin: round; }
.bead, .drop { fill: #a5defc; }
.hole text { fill: #dbe6fa; font-size: 14px; text-anchor: middle; }

.route {
  fill: none;
  stroke: var(--water);
  stroke-width: 2.5;
  stroke-dasharray: 0 8;
  stroke-linecap: round;
  opacity: 0.7;
}

.puddle {
  fill: var(--water);
  fill-opacity: 0.3;
  stroke: #a5defc;
  stroke-opacity: 0.35;
  transition: rx 1s, ry 1s;
}

@media (prefers-reduced-motion: no-preference) {
  .across { animation: across var(--beat) ease-out; }
  .down { animation: down var(--beat) linear; }
  .leaving .down { animation-timing-function: cubic-bezier(0.5, 0, 0.85, 0.65); }
}

@keyframes across {
  from { transform: translateX(var(--from-x)); }
}

@keyframes down {
  from { transform: translateY(var(--from-y)); }
}

@media (width < 40rem) {
  .hole text { font-size: 24px; }
}
