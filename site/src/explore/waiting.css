header { display: flex; flex-wrap: wrap; align-items: center; justify-content: space-between; gap: 0.5rem; }
.swap-buttons { display: flex; flex-wrap: wrap; gap: 0.375rem; }
h3 { min-height: 1.75rem; }

ul { display: grid; gap: 0.5rem; margin: 0; padding: 0; list-style: none; }
ul:empty { display: none; }

li {
  display: grid;
  grid-template-columns: auto minmax(0, 1fr) auto min-content;
  align-items: center;
  gap: 0 0.625rem;
  margin: 0;
  padding: 0.5rem 0.75rem 0.625rem;
  border: 1px solid var(--border);
  border-radius: var(--radius);
}

li.holding { border-color: color-mix(in srgb, var(--late) 45%, transparent); background: var(--late-soft); }
li > :global(.symbol) { grid-row: span 2; }

.what { grid-column: span 2; overflow-wrap: anywhere; }
.ready { font-family: var(--font-figures); text-align: end; }
.working, .standing { color: var(--muted-foreground); }
.standing { grid-column: span 2; align-self: start; text-align: end; white-space: nowrap; }
.holding .standing { color: var(--late); font-weight: 700; }
.standing.missed { color: var(--destructive); font-weight: 700; }

@media (max-width: 30rem) {
  li { --symbol-size: 1.5rem; padding-inline: 0.5rem; column-gap: 0.5rem; align-items: start; }
}

.gauge {
  position: relative;
  grid-column: 2 / -1;
  height: 5px;
  margin-top: 0.375rem;
  border-radius: 3px;
  background: color-mix(in srgb, var(--foreground) 8%, transparent);
}

.filled { position: absolute; inset-block: 0; border-radius: inherit; background: var(--carrier); transition: width 0.25s; }
.due { position: absolute; inset-block: -4px; border-left: 1.5px dashed var(--foreground); }

.action { display: flex; grid-column: 2 / -1; align-items: center; gap: 0.625rem; margin-top: 0.625rem; }
.action button { flex: none; border: 1px solid var(--input); background: var(--panel); }
