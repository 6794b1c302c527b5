@import "stet/look";

@palette { color: #2f6b45; gray: warm }

:root {
  --font-heading: "Iowan Old Style", "Palatino Linotype", Palatino, Georgia, "Liberation Serif", serif;
  --paper: light-dark(#f7f2e8, #171411);
  --wall: light-dark(#eae0cd, #29231d);
  --beam: light-dark(#4a3320, #4d3825);
  --background: light-dark(#fff, #1f1b17);
  --card: light-dark(#fff, #1f1b17);
  --secondary: light-dark(#f0e8d8, #332c24);
  --accent: light-dark(#f3ecde, #362f27);
  --border: light-dark(#e6dcc8, #37302a);
  --ember: #d4491a;
  --inset: light-dark(#fcf9f3, #26221d);
}

html, body { background: var(--paper); }

h1, h2, h3, p { margin: 0; }
h1, h2, h3 { font-family: var(--font-heading); }

/* Wood keeps its own colors in dark mode and on paper. */
.wood { background: var(--grain, url(./grain.svg)) var(--wood); print-color-adjust: exact; }
.tone-birch { --wood: #f0dcb4; --wood-edge: #a98a55; --wood-ink: #3b2410; }
.tone-pine { --wood: #f1cf82; --wood-edge: #ad8433; --wood-ink: #3b2410; }
.tone-oak { --wood: #d9a663; --wood-edge: #8d5f26; --wood-ink: #2d1a08; }
.tone-walnut { --wood: #7d5438; --wood-edge: #3f2716; --wood-ink: #fff6e8; }

.eyebrow {
  color: var(--muted-foreground);
  font: 600 0.72rem/1.4 var(--font-sans);
  letter-spacing: 0.08em;
  text-transform: uppercase;
}

/* The number that's chalked on an offcut. */
.chalk {
  flex: none;
  padding: 0.3rem 0.55rem;
  border-radius: 0.35rem;
  background: var(--beam);
  color: #f8eedd;
  font: italic 600 1rem/1.2 var(--font-heading);
  white-space: nowrap;
  print-color-adjust: exact;
}

.pair { display: grid; grid-template-columns: 1fr 1fr; gap: 0.35rem 1rem; align-items: start; }
.pair > * { min-width: 0; margin: 0; }
.pair > small { grid-column: 1 / -1; }
footer .remove { margin-inline-end: auto; color: var(--destructive); }

.panel {
  display: flex;
  flex-direction: column;
  gap: 0.9rem;
  min-width: 0;
  padding: 1rem 1.25rem 1.25rem;
  border: 1px solid var(--border);
  border-radius: 0.75rem;
  background: var(--card);
}

.panel > header { display: flex; flex-wrap: wrap; gap: 0.5rem; align-items: center; }
.panel > header h2 { margin-inline-end: auto; font-size: 1.4rem; overflow-wrap: anywhere; }

/* One choice out of a few. */
.pill {
  height: auto;
  border-radius: 1.2rem;
  background: transparent;
  box-shadow: inset 0 0 0 1px var(--input);
  white-space: normal;
  overflow-wrap: anywhere;
}

.pill[aria-pressed="true"] {
  background: var(--selected);
  box-shadow: inset 0 0 0 1.5px var(--primary-text);
}

/* Notices keep clear of the buttons that decide. */
.toasts { width: 17.5rem; }

@media (width < 44rem) {
  /* src/views/rooms.stet counts on this padding. */
  .panel { padding-inline: 0.85rem; }
  .panel > header:has(button + button) h2 { flex-basis: 100%; }
  .toasts { --toasts-inset: 0.5rem 0.75rem auto auto; }
}

@media print {
  :root { --paper: #fff; }
  .panel { padding: 0; border: 0; }
}
