svg { position: absolute; inset: 0; width: 100%; height: 100%; }
path { vector-effect: non-scaling-stroke; }

.band { fill: color-mix(in srgb, var(--air) 75%, white); }
.curve { fill: none; stroke: var(--foreground); stroke-width: 1.25; stroke-linejoin: round; }
.threshold { stroke: var(--stale-text); stroke-width: 1; stroke-dasharray: 4 4; opacity: 0.7; }
.limit { position: absolute; color: var(--stale-text); font-size: 0.72rem; }

.future {
  position: absolute;
  inset: 0 0 0 auto;
  border-left: 2px solid var(--primary-text);
  background: color-mix(in srgb, var(--card) 40%, transparent);
  pointer-events: none;
}

.hours { position: relative; height: 1.1rem; color: var(--muted-foreground); font-size: 0.72rem; }
.hours span { position: absolute; translate: -50%; }
