.screen {
  display: grid;
  grid-template-columns: minmax(0, 1fr) 21rem;
  gap: 1.25rem;
  align-items: start;
}

.side { display: flex; flex-direction: column; gap: 1.25rem; }
label { margin: 0; }
label + small { margin-top: -0.55rem; }

.swatch {
  display: inline-block;
  width: 1.8rem;
  height: 1.1rem;
  margin-inline-end: 0.6rem;
  border: 1px solid var(--wood-edge);
  border-radius: 2px;
  vertical-align: middle;
}

@media (width < 58rem) { .screen { grid-template-columns: minmax(0, 1fr); } }
