.screen { display: flex; flex-direction: column; gap: 0.75rem; }
nav { display: flex; flex-wrap: wrap; gap: 0.4rem; }
.end { margin-inline-start: auto; }
.sum { display: flex; flex-wrap: wrap; gap: 0 1.5rem; align-items: baseline; justify-content: end; }
.sum strong { font: 600 1.4rem var(--font-heading); }

@media print {
  .screen { display: block; }
  nav { display: none; }
}
