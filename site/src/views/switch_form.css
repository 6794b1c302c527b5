.outlook { display: grid; gap: 0.6rem; }
.stats { grid-template-columns: 1fr 1fr; margin: 0; }
