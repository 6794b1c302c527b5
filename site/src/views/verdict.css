.verdict {
  display: flex;
  grid-area: verdict;
  flex-direction: column;
  gap: 1rem;
  padding: 1.25rem;
  border-inline-start: 1px solid var(--border);
  border-radius: 0 0.75rem 0.75rem 0;
  background: var(--inset);
}

.advice {
  display: flex;
  flex-direction: column;
  gap: 0.4rem;
  min-height: 16rem;
  overflow-wrap: anywhere;
}

h3 { font: 600 1.9rem/1.1 var(--font-heading); }
.good { color: var(--primary-text); }
.hot { color: light-dark(#b23a10, #ff9a70); }

.change {
  --sheet-width: 2.6rem;
  display: grid;
  gap: 0.25rem;
  margin: 0.3rem 0 0;
  font-size: 0.82rem;
}

.change dt {
  display: flex;
  justify-content: space-between;
  margin-top: 0.35rem;
  color: var(--muted-foreground);
  font-weight: 400;
}

.change b { color: var(--foreground); font-weight: 600; }
.change dd { margin: 0; }

.buttons { display: grid; grid-template-columns: 1fr 1fr; gap: 0.5rem; outline: none; }
.buttons button { min-height: 2.6rem; }

/* Each button shows its key, where there's likely to be a keyboard. */
@media (hover: hover) {
  button[aria-keyshortcuts]::after {
    content: attr(aria-keyshortcuts) / "";
    min-width: 1.1rem;
    border: 1px solid;
    border-radius: 0.25rem;
    font-size: 0.65rem;
    line-height: 1rem;
    text-transform: uppercase;
    opacity: 0.6;
  }
}

.main { grid-column: 1 / -1; }
.burn { border-color: transparent; background: #b23a10; color: #fff; }

@media (width < 50rem) {
  .verdict {
    padding: 1rem 0.85rem;
    border-block: 1px solid var(--border);
    border-inline-start: 0;
    border-radius: 0;
  }

  .advice { min-height: 0; }
}
