.totals { display: grid; grid-template-columns: 1.15fr 1.15fr 1.1fr 1fr 1fr; gap: 0.25rem; margin: 0; }
div { padding: 0.1rem 0.25rem; border-radius: 8px; }
dt { color: var(--muted-foreground); font-size: 0.8rem; font-weight: 400; }
dd { margin: 0; font-size: 1.35rem; font-weight: 700; font-variant-numeric: tabular-nums; line-height: 1.2; white-space: nowrap; }
small { color: inherit; font-size: 0.8rem; font-weight: 400; }
.some-stale { color: var(--stale-text); }
.some-draft { color: var(--draft-text); }
.flushing, .flushing dt { background: var(--side); color: white; }

@media (max-width: 1270px) {
  .totals { grid-template-columns: repeat(6, 1fr); }
  dt { font-size: 0.72rem; }
  div { grid-column: span 2; }
  div:nth-child(-n + 2) { grid-column: span 3; }
}
