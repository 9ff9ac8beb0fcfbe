.record { width: min(34rem, calc(100vw - 1.5rem)); }
.fields { display: grid; grid-template-columns: repeat(2, minmax(0, 1fr)); align-items: start; gap: 0.75rem 1rem; }
.fields > :global(*) { margin: 0; }
.fields > :global(.whole) { grid-column: 1 / -1; }
.fields > :global(.stack) { --gap: 0.375rem; }

.row-buttons { display: inline-flex; gap: 0.25rem; margin-block: -0.5rem; vertical-align: middle; }
.row-buttons button { margin: 0; }
