.trail {
  overflow-x: auto;
  border-radius: var(--radius);
  background:
    radial-gradient(color-mix(in srgb, var(--foreground) 12%, transparent) 1px, transparent 1.2px) 0 0 / 16px 16px,
    color-mix(in srgb, var(--page) 55%, var(--panel));
}

.stage { position: relative; margin-inline: auto; }
.stage > svg { position: absolute; inset: 0; width: 100%; height: 100%; }

path { fill: none; stroke: var(--carrier); stroke-width: 2.5; stroke-linejoin: round; vector-effect: non-scaling-stroke; animation: appear 0.5s; }

.stop, .cargo { position: absolute; translate: -50% -50%; transition: left 0.3s, top 0.3s; animation: appear 0.3s; }
.cargo { --symbol-size: 1.375rem; display: flex; }
.cargo :global(.symbol) { background: var(--carrier); color: var(--panel); }

.flight, .origin {
  display: grid;
  justify-items: center;
  gap: 0;
  width: 72px;
  padding: 0.25rem 0;
  border: 1px solid var(--input);
  border-radius: var(--radius);
  background: var(--panel);
  line-height: 1.25;
  text-align: center;
}

.flight { position: relative; overflow: visible; }
.flight:hover { border-color: var(--foreground); }
.flight small { color: var(--muted-foreground); font-size: 0.6875rem; }
.flight em { color: var(--success); font-size: 0.75rem; font-style: normal; font-weight: 700; }
.flight.late em { color: var(--late); }

.flight[aria-current="true"] {
  border-color: #ffc247;
  background: var(--night);
  color: white;
  box-shadow: 0 0 0 3px #ffc247;
}

.flight[aria-current="true"] small { color: #c3cde0; }
.flight[aria-current="true"] em { color: #6ee7a8; }
.flight.late[aria-current="true"] em { color: #ffc247; }

.tie {
  position: absolute;
  top: -0.5rem;
  right: -0.5rem;
  padding: 0 0.3rem;
  border-radius: 0.5rem;
  background: var(--late);
  color: var(--panel);
  font-size: 0.6875rem;
  font-style: normal;
  font-weight: 700;
}

.origin {
  width: 92px;
  padding: 0.3rem 0.25rem;
  border-color: var(--origin);
  background: var(--origin-soft);
  font-size: 0.75rem;
  font-weight: 600;
  line-height: 1.15;
}

.origin :global(svg) { width: 1.125rem; height: 1.125rem; color: var(--origin); }
.origin span { display: -webkit-box; overflow: hidden; overflow-wrap: anywhere; -webkit-box-orient: vertical; -webkit-line-clamp: 3; }

.legend {
  --symbol-size: 1.25rem;
  display: flex;
  flex-wrap: wrap;
  align-items: center;
  gap: 0.25rem 0.75rem;
  color: var(--muted-foreground);
  font-size: 0.8125rem;
}

.legend > span { display: inline-flex; align-items: center; gap: 0.25rem; }
.hint { margin-inline-start: auto; }

@keyframes appear { from { opacity: 0; } }
