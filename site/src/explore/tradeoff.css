.tradeoff { color: var(--muted-foreground); font-size: 0.8125rem; line-height: 1.35; }
.tradeoff > span { display: inline-block; }
.gain { color: var(--success); font-weight: 600; }
.loss { color: var(--destructive); font-weight: 600; }
