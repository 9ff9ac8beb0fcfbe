/* The sliders are below this panel, so its height mustn't depend on the figures or the lists. */
.totals { display: grid; grid-template-columns: repeat(2, minmax(0, 1fr)); gap: 0.375rem 0.5rem; }
.totals dd { height: 1.75rem; white-space: nowrap; }
.troubles { height: 4.125rem; overflow-y: auto; }

.totals dt { color: var(--muted-foreground); font-size: 0.75rem; }
.totals b { font-size: 1.5rem; line-height: 1.75rem; letter-spacing: -0.02em; }
.totals small { color: var(--muted-foreground); }
.better { color: var(--success); }
.worse { color: var(--destructive); }

.missed, .overruns { display: flex; flex-wrap: wrap; align-items: baseline; gap: 0 0.625rem; color: var(--muted-foreground); }
.missed button, .overruns button { font-size: inherit; }

.moves header { display: flex; align-items: baseline; justify-content: space-between; font-size: 0.8125rem; }
ol { display: grid; gap: 0.375rem; padding: 0; list-style: none; }

li {
  display: flex;
  align-items: center;
  justify-content: space-between;
  gap: 0.5rem;
  padding: 0.375rem 0.375rem 0.375rem 0.625rem;
  border-radius: var(--radius);
  background: var(--selected);
}

li p { font-weight: 600; }
.lapsed { background: var(--muted); }
.lapsed p { color: var(--muted-foreground); text-decoration: line-through; }
