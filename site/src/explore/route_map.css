.map { display: grid; align-content: center; margin: 0; padding: 0.25rem 0.5rem 0.625rem; border-radius: 0.75rem; background: var(--night); }
svg { width: 100%; }
.land { fill: #1c2b4b; stroke: #33466f; stroke-width: 0.75; stroke-linejoin: round; }

.before { --line: #ffc247; }
.centered { --line: #ffffff; }
.after { --line: #ff7e5c; }

.route { fill: none; stroke: var(--line); stroke-width: 2; stroke-linecap: round; }
.route.on_time { stroke: #5a6f9e; stroke-width: 0.5; opacity: 0.6; }
.route.late { stroke: #b98a76; stroke-width: 0.7; opacity: 0.6; }
.route.centered { stroke-width: 3; }
.route.before, .route.after { stroke-dasharray: 5 4; animation: flow 0.9s linear 12; }

.pin circle { fill: #7f92bd; }
.pin.named circle { fill: white; stroke: var(--night); }
.pin.struck circle { fill: #ffc247; }
.pin .ripple { stroke: none; opacity: 0.28; }
.pin text { fill: white; stroke: #101b33; stroke-width: 2.5; paint-order: stroke; font-size: 9px; font-weight: 700; text-anchor: middle; }
.pin .beside { text-anchor: start; }

figcaption { display: flex; justify-content: center; gap: 0.875rem; margin: 0; color: #c3cde0; font-size: 0.75rem; }
figcaption span::before { content: ""; display: inline-block; width: 0.875rem; margin-right: 0.3rem; border-top: 3px solid var(--line); vertical-align: middle; }

@keyframes flow { to { stroke-dashoffset: -9; } }
