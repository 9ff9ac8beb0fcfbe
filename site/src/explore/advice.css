.offer { display: flex; align-items: center; justify-content: space-between; gap: 0.75rem; }
.offer + .offer { padding-top: 0.625rem; border-top: 1px solid var(--border); }
.offer button { flex: none; }
