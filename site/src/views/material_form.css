h2 + p, p + p { margin-top: 0.6rem; }
