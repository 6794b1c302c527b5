.meter { display: flex; flex-wrap: wrap; gap: 0.2rem; align-items: center; }

.sheet {
  width: var(--sheet-width, 1.9rem);
  aspect-ratio: 2;
  border: 1px solid var(--wood-edge);
  border-radius: 2px;
  background: linear-gradient(to right, var(--wood) var(--used), transparent 0);
  print-color-adjust: exact;
}

.skipped {
  min-width: var(--sheet-width, 1.9rem);
  color: var(--muted-foreground);
  font-size: 0.75rem;
  line-height: 1;
  text-align: center;
}

.form-board .sheet { aspect-ratio: 3.5; }

.saved {
  border: 1px dashed var(--primary-text);
  background: linear-gradient(to top right, transparent calc(50% - 1px), var(--primary-text) 50%, transparent calc(50% + 1px)), var(--success-soft);
}
