.screen {
  display: grid;
  grid-template-columns: minmax(0, 1fr) 17.5rem;
  gap: 0.75rem 1.25rem;
  align-items: start;
}

nav, .empty { grid-column: 1 / -1; }
nav { display: flex; flex-wrap: wrap; gap: 0.4rem; }

@media (width < 70rem) { .screen { grid-template-columns: minmax(0, 1fr); } }
