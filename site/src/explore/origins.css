.cause { display: grid; grid-template-columns: auto minmax(0, 1fr); gap: 0 0.625rem; }
.cause + .cause { padding-top: 0.625rem; border-top: 1px solid var(--border); }
.cause .symbol { grid-row: span 3; }
.cause > :global(:not(.symbol)) { grid-column: 2; }
.name, .name button { font-weight: 600; overflow-wrap: anywhere; text-align: start; white-space: normal; }
.holds { overflow-wrap: anywhere; }
.end { display: flex; align-items: center; gap: 0.75rem; margin: 0; font-size: 0.8125rem; font-weight: 400; }
.reach { min-height: 2lh; }
.end span { flex: none; }
.end b { font-family: var(--font-figures); }
.end input { flex: 1; min-width: 0; }
details { margin: 0; }
summary { font-size: 0.875rem; }
details .cause { margin-top: 0.625rem; }
