@import "stet/look";

@palette { color: #2b57c9; gray: cool }

:root {
  --edge: clamp(0.75rem, 1.6vw, 1.5rem);
  --font-figures: ui-monospace, "SF Mono", Menlo, Consolas, "Liberation Mono", monospace;

  --night: light-dark(#101b33, #070c18);
  --page: light-dark(#eef1f6, #0e1422);
  --panel: light-dark(#ffffff, #161e30);

  /* Warm colors mean delay. Each kind of link has a cool color of its own. */
  --late: light-dark(#c2380b, #ff9566);
  --late-soft: light-dark(#ffece3, #3a241f);
  --overrun: light-dark(#9f1239, #ff9db4);
  --origin: light-dark(#8f5b00, #ffc247);
  --origin-soft: light-dark(#ffedbd, #43361a);
  --aircraft: light-dark(#2563d6, #74a9ff);
  --crew: light-dark(#8b3fd1, #c79bff);
  --passengers: light-dark(#087f75, #45d3c0);
}

html, body { background: var(--page); }
body { font-variant-numeric: tabular-nums; }

:where(.app) :where(h1, h2, h3, h4, p, dl, dd, ul, ol, li) { margin: 0; }

.panel {
  display: grid;
  grid-template-columns: minmax(0, 1fr);
  align-content: start;
  gap: 0.75rem;
  padding: 1rem clamp(0.75rem, 1.4vw, 1.25rem);
  border: 1px solid var(--border);
  border-radius: 0.75rem;
  background: var(--panel);
}

/* The scoreboard is at the bottom right, so toasts keep to the left. */
.toasts { --toasts-inset: auto auto 1rem 1rem; }

.panel h3 { display: flex; align-items: center; gap: 0.375rem; font-size: 0.9375rem; }
.note { font-size: 0.8125rem; }

[data-carrier="aircraft"] { --carrier: var(--aircraft); }
[data-carrier="crew"] { --carrier: var(--crew); }
[data-carrier="passengers"] { --carrier: var(--passengers); }
[data-carrier="origin"] { --carrier: var(--origin); }

.symbol {
  display: inline-grid;
  flex: none;
  place-items: center;
  width: var(--symbol-size, 2rem);
  height: var(--symbol-size, 2rem);
  border-radius: 50%;
  background: color-mix(in srgb, var(--carrier) 16%, var(--panel));
  color: var(--carrier);
}

.symbol svg { width: 60%; height: 60%; }

@media (prefers-reduced-motion: reduce) {
  *, ::before, ::after { animation: none !important; transition: none !important; }
}
