/* A long list scrolls by itself, so that Close stays in reach. */
ul { max-height: 60dvh; padding-right: 0.25rem; overflow-y: auto; }
.label { flex: 1; }
.label, p { overflow-wrap: anywhere; }
