.totals { display: grid; grid-template-columns: repeat(4, 1fr); gap: 0.25rem; margin: 0; }
div { padding: 0.1rem 0.5rem; border-radius: 8px; }
dt { color: var(--muted-foreground); font-size: 0.8rem; font-weight: 400; }
dd { margin: 0; font-size: 1.35rem; font-weight: 700; font-variant-numeric: tabular-nums; line-height: 1.2; white-space: nowrap; }
small { color: inherit; font-size: 0.8rem; font-weight: 400; }
.some-stale { color: var(--stale-text); }
.flushing, .flushing dt { background: var(--side); color: white; }

@media (max-width: 1100px) {
  .totals { grid-template-columns: repeat(2, 1fr); }
}
