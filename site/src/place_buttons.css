.places { position: absolute; inset: 0; }

button {
  position: absolute;
  display: grid;
  place-content: center;
  min-width: 0;
  min-height: 0;
  padding: 0;
  border: 1.5px solid transparent;
  border-radius: 14%;
  background: none;
  color: transparent;
  translate: -50%;
}

button:focus-visible { color: var(--lamp); }
.taken { cursor: grab; touch-action: none; }
.taken:active { cursor: grabbing; }
button[aria-current="true"] { border-color: #ffd08a99; background: #ffd08a12; }
button.target { border: 1.5px dashed var(--lamp); background: #ffd08a22; color: var(--lamp); }

@media (hover: hover) {
  button:hover { background: #ffd08a14; color: var(--lamp); }
}

/* Without a pointer to find them by, the empty places show faintly. */
@media (hover: none) {
  button { color: #ffd08a26; }
}
