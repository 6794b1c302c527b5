.verdict {
  display: flex;
  grid-area: verdict;
  flex-direction: column;
  gap: 1rem;
  padding: 1.25rem;
  border-inline-start: 1px solid var(--border);
  border-radius: 0 0.75rem 0.75rem 0;
  background: var(--muted);
}

.advice { display: flex; flex-direction: column; gap: 0.4rem; min-height: 18rem; overflow-wrap: anywhere; }
h3 { font: 600 1.9rem/1.1 var(--font-heading); }
.good { color: var(--primary-text); }
.hot { color: light-dark(#b23a10, #ff9a70); }

.buttons { display: grid; grid-template-columns: 1fr 1fr; gap: 0.5rem; outline: none; }
.buttons button { min-height: 2.6rem; }
.main { grid-column: 1 / -1; }
.burn { border-color: transparent; background: #b23a10; color: #fff; }

@media (width < 50rem) {
  .verdict { padding: 1rem 0.85rem; border-block-start: 1px solid var(--border); border-inline-start: 0; border-radius: 0 0 0.75rem 0.75rem; }
  .advice { min-height: 0; }
}
