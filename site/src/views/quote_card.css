.quote {
  display: flex;
  flex-direction: column;
  gap: 0.55rem;
  padding: 0.9rem 1rem 1rem;
  border: 1px solid var(--border);
  border-radius: 0.75rem;
  background: var(--card);
  font-size: 0.85rem;
}

header { display: flex; gap: 0.5rem; align-items: baseline; justify-content: space-between; }
h3 { min-width: 0; font: 600 1.1rem/1.2 var(--font-heading); overflow-wrap: anywhere; }

/* The cost is drawn afresh when it changes, so it flashes. */
.cost {
  border-radius: 0.25rem;
  font-size: 1.05rem;
  font-variant-numeric: tabular-nums;
  animation: flash 1.2s ease-out;
}

@keyframes flash { from { background: var(--selected); box-shadow: 0 0 0 0.3rem var(--selected); } }

.saving { margin-top: -0.35rem; color: var(--primary-text); font-weight: 600; font-size: 0.8rem; }
.line { display: grid; grid-template-columns: 1fr auto; gap: 0.2rem 0.5rem; }
.line > :global(.meter) { grid-column: 1 / -1; }
.what { overflow-wrap: anywhere; }
.price { color: var(--muted-foreground); font-variant-numeric: tabular-nums; text-align: end; }
.sawn { padding-inline-start: 0.75rem; color: var(--muted-foreground); }
