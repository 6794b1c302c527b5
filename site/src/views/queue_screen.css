/* rooms.stet counts on the quotes' column and the gap, and on the width below which they go. */
.screen {
  display: grid;
  grid-template-columns: minmax(0, 1fr) 17.5rem;
  gap: 1.25rem;
  align-items: start;
}

.work, aside { display: flex; flex-direction: column; gap: 0.75rem; }
.work { outline: none; }

.toolbar {
  display: flex;
  flex-wrap: wrap;
  gap: 0.5rem 1rem;
  align-items: center;
  justify-content: space-between;
}

aside h2 { display: flex; align-items: end; min-height: 2.25rem; }

.clear {
  display: flex;
  flex-direction: column;
  gap: 0.75rem;
  align-items: center;
  justify-content: center;
  min-height: 24rem;
  padding: 2rem 1rem;
  border: 1px solid var(--border);
  border-radius: 0.75rem;
  background: var(--card);
  text-align: center;
}

.clear > :global(svg) { width: 2.5rem; height: 2.5rem; color: #b9823a; }
.clear h2 { font: 600 1.9rem/1.1 var(--font-heading); }

.legend {
  grid-column: 1 / -1;
  padding-inline: 0.25rem;
  color: var(--muted-foreground);
  font-size: 0.78rem;
}

.overlooked { color: var(--primary-text); font-weight: 600; }

@media (width < 70rem) {
  .screen { grid-template-columns: minmax(0, 1fr); }
  aside { display: grid; grid-template-columns: repeat(auto-fill, minmax(17rem, 1fr)); }
  aside h2 { grid-column: 1 / -1; }
}
