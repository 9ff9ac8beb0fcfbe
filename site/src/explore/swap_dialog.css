.swaps { width: min(38rem, calc(100vw - 1.5rem)); }
.swaps > :is(p, ul, h3, footer) { margin-top: 0.75rem; }
h3 { font-size: 0.875rem; }
ul { display: grid; padding: 0; list-style: none; }
ul:empty { display: none; }
.possible { gap: 0.5rem; }

.possible li {
  display: flex;
  align-items: center;
  justify-content: space-between;
  gap: 1rem;
  padding: 0.625rem 0.75rem;
  border: 1px solid var(--border);
  border-radius: var(--radius);
}

.refused { gap: 0.125rem; color: var(--muted-foreground); font-size: 0.8125rem; }
.refused li { display: grid; grid-template-columns: minmax(4rem, auto) 1fr; gap: 0.5rem; }
