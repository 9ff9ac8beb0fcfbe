.explore, .flight, .pair { display: grid; grid-template-columns: minmax(0, 1fr); gap: 1rem; }
.pair { grid-template-columns: repeat(auto-fit, minmax(min(22rem, 100%), 1fr)); }
