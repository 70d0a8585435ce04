.classes { display: flex; flex-wrap: wrap; align-items: center; justify-content: space-between; gap: 0.5rem 1rem; }
p { margin: 0; }

.key { display: flex; align-items: center; gap: 0.35rem; font-size: 0.875rem; }
.key::before { content: ""; flex: none; width: 0.9rem; height: 0.9rem; border-radius: 4px; background: #55648c; }
.inherited { fill: #3b3f77; opacity: 0.72; }

/* The two charts stay level, however long each design's summary is. */
.journey { display: grid; grid-row: span 5; grid-template: subgrid / minmax(0, 1fr); gap: 0; }

.summary { display: grid; grid-template-columns: minmax(0, 1fr) 24%; align-items: start; gap: 0.5rem; }
.small-plan { width: 100%; border-radius: 8px; background: #cfe8ad; }
.small-plan text { font-size: 84px; text-anchor: middle; dominant-baseline: central; }

.count { display: flex; min-height: 3rem; align-items: center; gap: 0.75rem; margin-top: 0.6rem; font-variant-numeric: tabular-nums; }
.count strong { flex: none; font: 800 clamp(1.5rem, 3vw, 2.25rem) var(--font-heading); }
.draft { font-variant-numeric: tabular-nums; }
.draft b { font: 800 1.25rem var(--font-heading); }
.whole-day { margin-top: 0.4rem; font-size: 0.875rem; }
.some-stale { color: var(--stale-text); }
.some-draft { color: var(--draft-text); }

.plot { position: relative; height: 11rem; margin-top: 0.5rem; }
.rider { position: absolute; z-index: 2; translate: -50% 50%; font-size: 1.35rem; line-height: 1; pointer-events: none; }

.route { position: relative; height: 1.3rem; margin: 3px 0; }

.route span {
  position: absolute;
  overflow: hidden;
  border-radius: 4px;
  background: var(--secondary);
  font-size: 0.68rem;
  line-height: 1.3rem;
  text-align: center;
  text-overflow: ellipsis;
}

@media (max-width: 1100px) {
  .summary { display: block; }
  .small-plan { display: none; }
}
