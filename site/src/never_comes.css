p { flex-basis: 100%; margin: 0; color: var(--muted-foreground); }
