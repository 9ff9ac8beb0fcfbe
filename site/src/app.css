.top {
  display: flex;
  flex-wrap: wrap;
  align-items: center;
  gap: 0.5rem 1.5rem;
  padding: 0.625rem var(--edge);
  background: var(--night);
  color: white;
}

h1 { display: flex; align-items: center; gap: 0.5rem; font-size: 1.0625rem; }
h1 :global(svg) { width: 1.375rem; height: 1.375rem; color: #ffc247; }

main { max-width: 100rem; margin-inline: auto; padding: 1rem var(--edge) 3rem; }
.tools { display: flex; align-items: center; gap: 0.25rem; margin-inline-start: auto; }
.top :global([role="tablist"]) { margin: 0; border: 0; box-shadow: none; }
main > :global([role="tabpanel"]) { margin: 0; padding: 0; }

.doubts { max-height: 9rem; margin-bottom: 1rem; padding: 0.625rem 1rem; overflow-y: auto; border: 1px solid var(--origin); border-radius: 0.75rem; background: var(--origin-soft); }
.doubts ul { padding-inline-start: 1.25rem; }

.no-flights { justify-items: center; padding-block: 4rem; text-align: center; }
.no-flights > :global(svg) { width: 3rem; height: 3rem; color: var(--muted-foreground); }
.tools :global(input) { width: 13rem; min-width: 0; margin-inline-end: 0.5rem; }
