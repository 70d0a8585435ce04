.designer { --ring: var(--side); --primary: var(--side); container-type: inline-size; }

.setting {
  display: grid;
  grid-template-columns: 4.25rem minmax(0, 1fr) 6.25rem 4.6rem minmax(0, 0.8fr);
  align-items: center;
  gap: 0.6rem;
  min-height: 1.75rem;
}

.fan-size { grid-template-columns: 4.25rem minmax(0, 1fr) 4.6rem; margin-top: 0.6rem; }
.headings { border-top: 1px solid var(--border); font-size: 0.75rem; white-space: nowrap; }
.readout { font-variant-numeric: tabular-nums; text-align: end; white-space: nowrap; }
input[type="range"] { width: 100%; min-width: 0; min-height: 1.5rem; margin: 0; }

select { width: 100%; height: 1.75rem; min-height: 0; margin-block: 0.125rem; padding-block: 0; }
.unset { color: var(--muted-foreground); }

/* In a narrow panel each room takes two lines, so that its controls stay big enough to touch. */
@container (max-width: 32rem) {
  .headings, .per-room { grid-template-columns: minmax(0, 1fr) 6.5rem minmax(5rem, 0.6fr); row-gap: 0; padding-block: 0.25rem; }
  .share { grid-area: 2 / 1; }
  .minimum { grid-area: 1 / 2 / 3; }
  .all-day { grid-area: 2 / 3; text-align: end; }
  select { height: 2.75rem; }
}

.switches { display: flex; flex-wrap: wrap; gap: 0.4rem 1.25rem; margin: 0.5rem 0 0.75rem; }

svg { width: 100%; height: 0.9rem; border-radius: 4px; shape-rendering: crispEdges; }
rect { fill: var(--air); }

p { margin: 0.25rem 0 0.6rem; font-size: 0.875rem; }

.windows { display: grid; gap: 0.3rem; padding-top: 0.75rem; border-top: 1px solid var(--border); }
.windows > label { justify-self: start; }
.opening-level { grid-template-columns: 4.25rem minmax(0, 1fr) 5rem; }
.locks { grid-template-columns: 4.25rem minmax(0, 1fr); align-items: start; }
.locks div { display: grid; grid-template-columns: repeat(auto-fill, minmax(max(5.5rem, 22%), 1fr)); gap: 0.4rem; }

footer { display: flex; justify-content: end; gap: 0.4rem; margin-top: 0.75rem; }
