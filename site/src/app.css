.top {
  display: flex;
  flex-wrap: wrap;
  align-items: center;
  gap: 0.5rem 1.5rem;
  padding: 0.625rem var(--edge);
  background: var(--night);
  color: white;
}

h1 { display: flex; align-items: center; gap: 0.5rem; font-size: 1.0625rem; }
h1 :global(svg) { width: 1.375rem; height: 1.375rem; color: #ffc247; }

main { max-width: 100rem; margin-inline: auto; padding: 1rem var(--edge) 3rem; }
.tools { display: flex; align-items: center; gap: 0.25rem; margin-inline-start: auto; }
