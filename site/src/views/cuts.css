.cuts {
  columns: 12.1rem;
  column-gap: 0.25rem;
  margin: 0;
  padding: 0;
  list-style: none;
  counter-reset: cut;
  font-size: 0.8rem;
}

.cuts li {
  margin: 0;
  padding: 0.15rem 0.2rem;
  border-radius: 0.3rem;
  break-inside: avoid;
  white-space: nowrap;
  cursor: default;
  counter-increment: cut;
}

.cuts .lit { background: var(--secondary); }
.cuts b { font-weight: 600; }
.cuts small { color: var(--muted-foreground); font-size: 0.7rem; }

.cuts li::before {
  content: counter(cut);
  display: inline-grid;
  place-items: center;
  width: 1.15rem;
  height: 1.15rem;
  margin-inline-end: 0.3rem;
  border-radius: 50%;
  background: var(--beam);
  color: #fff;
  font-size: 0.68rem;
  font-weight: 600;
  print-color-adjust: exact;
}
