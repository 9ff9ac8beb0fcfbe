.timeline { grid-column: 1 / -1; }
header { display: flex; flex-wrap: wrap; align-items: center; gap: 0.25rem 0.75rem; }
header .link { margin-inline-start: auto; }

.scroller { display: flex; padding-block: 1.375rem 0.375rem; overflow-x: auto; overflow-y: hidden; isolation: isolate; }

.names { position: sticky; left: 0; z-index: 2; flex: none; max-width: 7rem; background: var(--panel); box-shadow: 0 -1.375rem var(--panel); }
.names div { display: grid; align-content: center; padding-right: 0.625rem; line-height: 1.25; }
.names :is(span, small) { overflow: hidden; text-overflow: ellipsis; white-space: nowrap; }
.names span { font-size: 0.8125rem; font-weight: 600; }
.names small { color: var(--muted-foreground); font-size: 0.6875rem; }

.lanes {
  position: relative;
  flex: 1;
  background: repeating-linear-gradient(color-mix(in srgb, var(--page) 60%, transparent) 0 46px, transparent 46px 92px);
}

.hour { position: absolute; inset-block: -1.375rem 0; padding-left: 0.25rem; border-left: 1px solid var(--border); color: var(--muted-foreground); font-size: 0.6875rem; }
.spare { position: absolute; left: 0.5rem; z-index: 1; margin-top: 12px; padding-inline: 0.25rem; border-radius: 4px; background: var(--panel); line-height: 22px; color: var(--muted-foreground); font-size: 0.8125rem; font-style: italic; }

.duty { position: absolute; height: 42px; margin-top: 2px; background: color-mix(in srgb, var(--crew) 12%, transparent); }
.duty.starts { border-left: 2px solid var(--crew); }
.duty.ends { border-right: 2px solid var(--crew); }

/* The box is one pixel high and overflows, so x is in percent while y is in pixels. It has no
   z-index, so that it runs behind the bars and their words. */
.threads { position: absolute; width: 100%; height: 1px; overflow: visible; pointer-events: none; }
.threads path { fill: none; stroke: var(--carrier); stroke-width: 2.5; vector-effect: non-scaling-stroke; }

.bar, .planned, .over { position: absolute; transition: left 0.3s, top 0.3s, width 0.3s; }
.planned { height: 3px; margin-top: 41px; border-radius: 2px; background: var(--input); opacity: 0.7; }

.bar {
  display: grid;
  align-content: center;
  justify-content: start;
  gap: 0;
  min-width: 0;
  height: 34px;
  min-height: 0;
  margin-top: 5px;
  padding: 0 0.3rem;
  overflow: hidden;
  border: 1px solid color-mix(in srgb, var(--input) 55%, transparent);
  border-radius: 5px;
  background: var(--panel);
  font-size: 0.75rem;
  line-height: 1.15;
  text-align: start;
  white-space: nowrap;
}

.bar small { color: var(--muted-foreground); font-size: 0.6875rem; }
.bar em { color: var(--late); font-style: normal; }
.bar.late { border-color: color-mix(in srgb, var(--late) 35%, transparent); background: var(--late-soft); }
.bar:hover { border-color: var(--foreground); }

.bar.on-trail { border-color: transparent; background: var(--late); color: var(--panel); }
.bar.on-trail :is(em, small) { color: inherit; }
.bar[aria-current="true"] { z-index: 1; background: var(--night); color: white; box-shadow: 0 0 0 3px #ffc247; }

.bar.out-of-hours { border: 2px solid var(--overrun); }
.over { z-index: 1; margin-top: 37px; padding: 0 0.25rem; border-radius: 4px; background: var(--overrun); color: var(--panel); font-size: 0.6875rem; font-weight: 700; line-height: 13px; white-space: nowrap; pointer-events: none; }
