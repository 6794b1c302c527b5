/* views/rooms.stet counts on this padding, and on the narrower one for a phone. */
.page {
  max-width: 86rem;
  min-height: 100dvh;
  margin-inline: auto;
  padding: 0 1.5rem 3rem;
  outline: none;
}

.masthead {
  display: flex;
  flex-wrap: wrap;
  gap: 0 1.5rem;
  align-items: center;
  margin-bottom: 0.9rem;
  border-bottom: 1px solid var(--wall);
}

h1 {
  display: flex;
  gap: 0.5rem;
  align-items: center;
  min-height: 3.4rem;
  font: 600 1.35rem/1 var(--font-heading);
  white-space: nowrap;
}

h1 img { width: 1.9rem; height: 1.9rem; }
.screens { align-self: stretch; margin: 0; border: 0; box-shadow: none; }
.screens :global([role="tab"]) { height: auto; }
main > :global([role="tabpanel"]) { margin: 0; padding: 0; }
.total { margin-inline-start: auto; color: var(--muted-foreground); white-space: nowrap; }

.total strong {
  color: var(--primary-text);
  font-size: 1.15rem;
  font-variant-numeric: tabular-nums;
}

.history { display: flex; margin-inline-start: -0.75rem; }

@media (width < 58rem) { .screens { order: 1; width: 100%; min-height: 2.6rem; } }

@media (width < 44rem) {
  .page { padding-inline: 0.75rem; }
  .masthead { column-gap: 0.75rem; }
  h1 { font-size: 1.05rem; }
  h1 img { display: none; }
  .total, .total strong { font-size: 0.85rem; }
}

@media print {
  .page { padding: 0 0.5rem; }
  .masthead { display: none; }
}
