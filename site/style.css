@import "stet/look";

@palette { color: #f0b35e; gray: cool }

/* It is always evening on the screen, so the light colors are only for paper. */
:root {
  color-scheme: dark;
  --font-heading: "Iowan Old Style", "Palatino Linotype", Palatino, Georgia, serif;
  --radius: 8px;
  --background: light-dark(white, #10141f);
  --card: light-dark(white, #121725);
  --popover: light-dark(white, #1d2436);
  --muted: light-dark(white, #252d42);
  --secondary: light-dark(white, #252d42);
  --accent: light-dark(white, #252d42);
  --panel: #181e2d;
  --line: #2a3247;
  --water: #6cc4f0;
  --lamp: #ffd08a;
}

.tin { --metal: #cfd8de; }
.brass { --metal: #e6bf55; }
.copper { --metal: #e58b5c; }
.iron { --metal: #8f93ab; }

.panel {
  min-width: 0;
  padding: 0.9rem 1rem;
  border: 1px solid var(--line);
  border-radius: 12px;
  background: var(--panel);
}

.panel h2 {
  margin: 0;
  font-size: 1.2rem;
  font-weight: 500;
}

/* A question can quote a name that has no spaces. */
dialog.confirm { overflow-wrap: anywhere; }
