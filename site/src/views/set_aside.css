.alert { display: flex; flex-wrap: wrap; gap: 0.5rem 1rem; align-items: center; margin-bottom: 0.9rem; }
.alert p { flex: 1 1 20rem; }

@media print { .alert { display: none; } }
