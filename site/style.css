@import "stet/look";

@palette { color: #2f6b45; gray: warm }

:root {
  --font-heading: "Iowan Old Style", "Palatino Linotype", Palatino, Georgia, "Liberation Serif", serif;
  --paper: light-dark(#f7f2e8, #171411);
  --wall: light-dark(#eae0cd, #29231d);
  --beam: light-dark(#4a3320, #4d3825);
  --ember: #d4491a;
}

html, body { background: var(--paper); }

/* Wood keeps its own colors in dark mode and on paper. */
.wood { background: var(--grain, url(./grain.svg)) var(--wood); print-color-adjust: exact; }
.tone-birch { --wood: #f0dcb4; --wood-edge: #a98a55; --wood-ink: #3b2410; }
.tone-pine { --wood: #f1cf82; --wood-edge: #ad8433; --wood-ink: #3b2410; }
.tone-oak { --wood: #d9a663; --wood-edge: #8d5f26; --wood-ink: #2d1a08; }
.tone-walnut { --wood: #7d5438; --wood-edge: #3f2716; --wood-ink: #fff6e8; }
