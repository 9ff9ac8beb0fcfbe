ul { display: grid; grid-template-columns: repeat(auto-fill, minmax(min(22rem, 100%), 1fr)); gap: 0.5rem 1rem; padding: 0; list-style: none; }

.offer {
  display: flex;
  align-items: center;
  justify-content: space-between;
  gap: 0.75rem;
  padding: 0.5rem 0.75rem;
  border-radius: var(--radius);
  background: var(--selected);
}

.offer button { flex: none; }

details { margin: 0; }
summary { font-size: 0.875rem; }
details ul { margin-top: 0.5rem; }
