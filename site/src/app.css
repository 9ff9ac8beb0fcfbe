.top {
  display: grid;
  grid-template: "title tabs finder tools" / auto 1fr 14rem auto;
  align-items: center;
  gap: 0.25rem 1.25rem;
  padding: 0.5rem var(--edge);
  background: var(--night);
  color: white;
}

h1 { display: flex; grid-area: title; align-items: center; gap: 0.5rem; font-size: 1.0625rem; white-space: nowrap; }
h1 :global(svg) { width: 1.375rem; height: 1.375rem; color: #ffc247; }
.top :global([role="tablist"]) { grid-area: tabs; margin: 0; border: 0; box-shadow: none; }
.finder { grid-area: finder; min-width: 0; }
.finder :global(input) { width: 100%; min-width: 0; }
.tools { display: flex; grid-area: tools; align-items: center; }

@media (max-width: 52rem) {
  .top {
    grid-template: "title title tools" "tabs finder finder" / auto minmax(0, 1fr) auto;
    column-gap: 0.5rem;
  }
}

main { max-width: 100rem; margin-inline: auto; padding: 1rem var(--edge) 2rem; }
main > :global([role="tabpanel"]) { margin: 0; padding: 0; }

.doubts {
  max-height: 9rem;
  margin-bottom: 1rem;
  padding: 0.625rem 1rem;
  overflow-y: auto;
  border: 1px solid var(--origin);
  border-radius: 0.75rem;
  background: var(--origin-soft);
}

.doubts ul { padding-inline-start: 1.25rem; }

.no-flights { justify-items: center; padding-block: 4rem; text-align: center; }
.no-flights > :global(svg) { width: 3rem; height: 3rem; color: var(--muted-foreground); }
