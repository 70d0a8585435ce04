.scoreboard { display: grid; grid-template-columns: repeat(5, minmax(0, 1fr)); gap: 0.6rem 2rem; }
.verdict { grid-column: 1 / -1; margin: 0; font-size: 1.05rem; }
h3 { margin: 0 0 0.15rem; color: var(--muted-foreground); font: 0.8rem var(--font-sans); }

.score { display: grid; grid-template-columns: 0.8rem 1fr 5rem; align-items: center; gap: 0.4rem; }
.track { height: 0.8rem; border-radius: 4px; background: var(--muted); }
.bar { display: block; height: 100%; border-radius: 4px; background: var(--side); transition: width 0.15s; }
.amount { font-weight: 700; font-variant-numeric: tabular-nums; }

@media (max-width: 1200px) {
  .scoreboard { grid-template-columns: repeat(3, minmax(0, 1fr)); }
}

@media (max-width: 800px) {
  .scoreboard { grid-template-columns: minmax(0, 1fr); }
}
