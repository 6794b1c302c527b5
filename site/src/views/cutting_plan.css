header strong { margin-inline-start: 0.5rem; font-size: 1.1rem; }

.material {
  display: flex;
  flex-direction: column;
  gap: 0.3rem;
  padding-top: 0.9rem;
  border-top: 1px solid var(--border);
}

h3 { font-size: 1.1rem; }
.from-new, .from-sawn { color: var(--muted-foreground); }

/* rooms.stet counts on the least width of these columns, for sheets and for boards. */
.boards {
  --tallest: 24rem;
  display: grid;
  grid-template-columns: repeat(auto-fill, minmax(min(100%, 28rem), 1fr));
  gap: 1.5rem 1.25rem;
  align-items: start;
  margin-top: 0.5rem;
}

.form-board .boards { grid-template-columns: repeat(auto-fill, minmax(min(100%, 34rem), 1fr)); }

figure {
  display: grid;
  grid-template-columns: minmax(0, 1fr) auto;
  gap: 0.75rem;
  align-items: start;
  margin: 0;
  outline: none;
  break-inside: avoid;
}

.to-scale, figure > :global(.cuts) { grid-column: 1 / -1; }
figure > :global(.cuts) { column-width: 13.6rem; }
.sawn .to-scale { opacity: 0.6; }
figcaption { margin: 0; color: var(--muted-foreground); font-size: 0.8rem; }
figcaption b { color: var(--foreground); font-size: 0.95rem; }
.reserved figcaption b { color: var(--primary-text); }

/* An offcut is drawn at the scale of the new wood beside it, unless its numbers need more room.
   rooms.stet counts on the 4rem. */
.to-scale { width: min(100%, max(4rem, 100% * var(--share), 1px * var(--least, 0))); }
figure:not(.crowded) .to-scale:has(:global(.leader)) { margin-block: 1.1rem; }
.reserved :global(.board) { outline: 2px solid var(--primary-text); outline-offset: 3px; }

/* A crowded drawing has one size, and a row to itself. A narrow screen scrolls it sideways. */
.crowded { grid-column: 1 / -1; }
.crowded .to-scale { width: auto; margin-block: -0.5rem; overflow-x: auto; }
.crowded .to-scale > :global(.board) { margin: 1.1rem; }

@media (width >= 72rem) {
  .crowded { grid-template-columns: auto minmax(0, 1fr) auto; }
  .crowded figcaption { grid-column: span 2; }
  .crowded .to-scale { grid-column: 1; }
  figure.crowded > :global(.cuts) { grid-column: span 2; }
}

@media (width < 44rem) { .progress { order: 1; flex-basis: 100%; } }

@media print {
  .cutting-plan { margin-top: 1.5rem; }
  button { display: none; }
  .crowded .to-scale { overflow: visible; }
  h3, .from-new, .from-sawn { break-after: avoid; }

  /* rooms.stet counts on this --tallest. */
  .boards { --tallest: 14rem; grid-template-columns: 1fr; padding-inline: 0.25rem; }
}
