.transport {
  display: grid;
  grid-template-columns: auto auto minmax(0, 1fr) auto;
  align-items: center;
  gap: 0.5rem 1rem;
  padding: 0.6rem 0.75rem;
}

.buttons, .options { display: flex; align-items: center; gap: 0.25rem; }
.play { width: 5.75rem; }
time { font: 800 1.6rem var(--font-heading); font-variant-numeric: tabular-nums; }

.news { display: flex; align-items: center; gap: 0.5rem; margin: 0; line-height: 1.2; }
.bell { display: grid; flex: none; padding: 0.45rem; border-radius: 50%; color: var(--muted-foreground); }
.ringing .bell { background: var(--stuffy); color: #26323b; }

.timeline { position: relative; grid-column: 1 / -1; height: 2rem; }
.sessions { position: absolute; inset: 0.25rem 4px; }
.sessions > * { position: absolute; border-radius: 6px; }

.sessions span {
  height: 100%;
  overflow: hidden;
  background: var(--selected);
  font-size: 0.75rem;
  line-height: 1.5rem;
  text-align: center;
  white-space: nowrap;
}

.sessions .short { background: var(--secondary); }
.shower { bottom: -3px; height: 4px; background: var(--rain); }
.shower :global(svg) { position: absolute; bottom: 7px; left: 2px; color: var(--rain); }

input { position: absolute; inset: 0; width: 100%; height: 100%; min-height: 0; margin: 0; appearance: none; background: none; cursor: ew-resize; }
input::-webkit-slider-runnable-track { height: 100%; background: none; }
input::-moz-range-track, input::-moz-range-progress { background: none; }
input::-webkit-slider-thumb { width: 8px; height: 2rem; margin: 0; border: 0; border-radius: 4px; appearance: none; background: var(--primary-text); box-shadow: none; }
input::-moz-range-thumb { width: 8px; height: 2rem; border: 0; border-radius: 4px; background: var(--primary-text); }

@keyframes swing {
  25% { rotate: 20deg; }
  75% { rotate: -20deg; }
}

@media (prefers-reduced-motion: no-preference) {
  .ringing .bell { animation: swing 0.3s 5; }
}

@media (min-width: 801px) and (min-height: 600px) {
  .transport { position: sticky; top: 0.25rem; z-index: 5; box-shadow: 0 2px 10px #0000000f; }
}

/* The commentary keeps room for its longest line, so that the plans stay still as it changes. */
@media (max-width: 1100px) {
  .news { min-height: 3.6em; font-size: 0.85rem; }
}

@media (max-width: 800px) {
  .transport { grid-template-columns: minmax(0, 1fr) auto; gap: 0.5rem; }
  time { justify-self: end; }
  .news { min-height: 4.8em; font-size: 0.8rem; }
  .sessions span { font-size: 0.6rem; }
  .sessions .short { font-size: 0; }
  .shower :global(svg) { display: none; }
}
