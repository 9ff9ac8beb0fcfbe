.explore, .flight, .side, .pair { display: grid; grid-template-columns: minmax(0, 1fr); gap: 1rem; }
.pair { grid-template-columns: repeat(auto-fit, minmax(min(22rem, 100%), 1fr)); }
.flight { align-content: start; }
.side { grid-template-columns: repeat(auto-fit, minmax(min(20rem, 100%), 1fr)); align-content: start; }
.side > :global(:nth-child(n + 3)) { grid-column: 1 / -1; }

@media (min-width: 72rem) {
  .explore { grid-template-columns: minmax(0, 1fr) 22.5rem; }
}
