.headline {
  display: flex;
  flex-wrap: wrap;
  align-items: center;
  justify-content: space-between;
  gap: 0.75rem 1.5rem;
}

.eyebrow { color: var(--muted-foreground); font-size: 0.875rem; }
.eyebrow b { color: var(--foreground); }
h2 { font-size: clamp(1.5rem, 3vw, 2.125rem); letter-spacing: -0.02em; line-height: 1.2; }

.board {
  display: flex;
  gap: 1.25rem;
  margin: 0;
  padding: 0.5rem 1rem;
  border-radius: var(--radius);
  background: var(--night);
  color: white;
}

.board dt { color: #a5b3cc; font-size: 0.6875rem; letter-spacing: 0.08em; text-transform: uppercase; }
.board dd { margin: 0; font: 600 1.5rem/1.25 var(--font-figures); }
.leaves dd { color: #6ee7a8; }
.late .leaves dd { color: #ffc247; }

.answer { flex-basis: 100%; font-size: 1.125rem; line-height: 1.55; }
.answer ul { display: grid; gap: 0.125rem; margin-block: 0.25rem; padding-inline-start: 1.25rem; font-size: 1rem; }
.answer strong { color: var(--late); }

.overrun { display: flex; flex-basis: 100%; align-items: center; gap: 0.5rem; padding: 0.375rem 0.75rem; border-radius: var(--radius); background: var(--overrun); color: var(--panel); }
.overrun :global(svg) { flex: none; }

mark {
  padding: 0.05em 0.3em;
  border-radius: 0.25em;
  background: var(--origin-soft);
  color: inherit;
  font-weight: 600;
  box-decoration-break: clone;
}
