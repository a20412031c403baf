/* The page narrows in a short window, so that the timeline stays in sight under the attic. */
main {
  display: grid;
  grid-template-columns: minmax(0, 1fr) 20.5rem;
  gap: 0.75rem;
  align-items: start;
  max-width: max(68rem, (100dvh - 21.5rem) * 1.75 + 23rem);
  margin: auto;
  padding: 0.75rem 1rem;
}

header { display: flex; flex-wrap: wrap; grid-column: 1 / -1; gap: 0.5rem 1.5rem; align-items: center; }
h1 { margin: 0; color: #f6e7cf; font-size: 1.6rem; font-style: italic; font-weight: 500; }

.stage, .controls { display: grid; grid-template-columns: minmax(0, 1fr); gap: 0.75rem; }
.controls { position: sticky; top: 0.75rem; }

@media (width < 58rem) {
  main { grid-template-columns: minmax(0, 1fr); padding-inline: 0.5rem; }

  /* A pan's settings come straight under the picture in which it was tapped. */
  .stage, .controls { display: contents; }
  main :global(.panel:not(.inspector)) { order: 1; }
}
