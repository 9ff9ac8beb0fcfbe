.unread {
  display: flex;
  flex-wrap: wrap;
  align-items: center;
  gap: 0.5rem;
  margin-bottom: 1rem;
  padding: 0.625rem 1rem;
  border: 1px solid var(--late);
  border-radius: 0.75rem;
  background: var(--late-soft);
}

p { flex: 1 1 20rem; }
