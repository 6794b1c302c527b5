.sample { flex: 1 1 20rem; color: var(--muted-foreground); font-size: 0.85rem; }
.sample button { font-size: inherit; }

@media (width < 58rem) { .sample { order: -1; flex-basis: 100%; } }
