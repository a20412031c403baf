path { stroke-linecap: round; stroke-linejoin: round; }

.body { fill: var(--metal); stroke: var(--metal); stroke-width: 2; }
.hollow { fill: color-mix(in srgb, var(--metal) 42%, #17110f); }
.handle { fill: none; stroke: color-mix(in srgb, var(--metal) 75%, black); stroke-width: 4; }
.rim { stroke: color-mix(in srgb, var(--metal) 70%, white); stroke-width: 3; }
.gleam { stroke: white; stroke-width: 3; opacity: 0.2; }
.limit { stroke: white; stroke-dasharray: 2 4; opacity: 0.65; }
.water { fill: var(--water); opacity: 0.92; transition: d 0.25s; }

.tag { fill: var(--metal); }
.tag-number { fill: #17110f; font-size: 11px; font-weight: 700; text-anchor: middle; }
.note { fill: #eadbc6; font-size: 14px; }

.ring, .spray { fill: none; stroke-width: 2; opacity: 0; }
.ring { stroke: var(--metal); }
.spray { stroke: #c9ecff; }

.pours-left { --tipped: translate(-14px, -22px) rotate(-68deg); }
.pours-right { --tipped: translate(14px, -22px) rotate(68deg); }
.pours-down { --tipped: translateY(-36px) scaleY(-0.8); }

@media (prefers-reduced-motion: no-preference) {
  .ring { animation: ring 0.9s ease-out; }
  .spray { animation: ring 0.35s ease-out; }
  .tipping { animation: tip 1.3s ease-out; }
}

@keyframes ring {
  from { opacity: 0.95; }
  to { transform: scale(1.9); }
}

@keyframes tip {
  14%, 45% { transform: var(--tipped); }
}

/* The larger number is raised, so that all of it stays under its own pan's button. */
@media (width < 40rem) {
  .note { display: none; }
  .tag, .tag-number { transform: translate(32px, -25.5px) scale(1.9); }
}
