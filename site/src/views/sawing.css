h2 { outline: none; }
.piece { min-width: 0; overflow-wrap: anywhere; }
.piece b { font-weight: 600; font-variant-numeric: tabular-nums; }
.piece small { display: block; }

.chalking { display: grid; gap: 0.6rem; margin: 1rem 0 0; padding: 0; list-style: none; }
.chalking li { display: flex; gap: 0.75rem; align-items: center; margin: 0; }
