.tradeoff { color: var(--muted-foreground); font-size: 0.8125rem; line-height: 1.35; }
b { font-weight: 600; }
.gain { color: var(--success); }
.loss { color: var(--destructive); }
