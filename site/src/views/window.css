.window { pointer-events: none; }
path { fill: none; }

.sill { stroke: #e4f5ff; stroke-width: 5; }
.frame { stroke: #1d4f7c; stroke-width: 7; stroke-linecap: round; }
.glass { stroke: #9fd8ff; stroke-width: 3.6; stroke-linecap: round; }
.locked .frame { stroke: #26323b; }
.locked .glass { stroke: #c3c9cf; }
.padlock { fill: #f5c043; stroke: #26323b; stroke-width: 2.2; }

.window-key, span { display: flex; align-items: center; gap: 0.35rem; }
.window-key { flex: 1 1 100%; flex-wrap: wrap; gap: 0.25rem 0.75rem; }
svg { width: 1.9rem; border-radius: 4px; background: #cfe8ad; }
