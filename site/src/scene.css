.scene {
  position: relative;
  aspect-ratio: 1000 / 570;
  overflow: clip;
  border-radius: 12px;
  background: linear-gradient(#18213b, #3a4770 26%, #151a2a 80%);
  user-select: none;
}

.rain, .room, svg { position: absolute; inset: 0; }
.room { background: url(../art/attic.svg) 0 0 / 100% 100%; }

/* The water has a layer of its own, so that the room isn't painted again on every frame. */
svg { width: 100%; height: 100%; will-change: transform; }

.rain {
  inset: -160px -20% 0;
  background: url(../art/rain.svg) 0 0 / 160px;
  transform: skewX(-10deg) translateY(0);
}

@media (prefers-reduced-motion: no-preference) {
  .rain { animation: rain 0.5s linear infinite paused; }
  .raining .rain { animation-play-state: running; }
}

@keyframes rain {
  to { transform: skewX(-10deg) translateY(160px); }
}
