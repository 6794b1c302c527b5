textarea { min-height: 8rem; max-height: 40dvh; white-space: pre; }
