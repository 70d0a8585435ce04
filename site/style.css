@import "stet/look";

@palette { color: #17717f; gray: warm }

:root {
  --radius: 12px;
  --font-heading: ui-rounded, "Arial Rounded MT Bold", "Nunito", var(--font-sans);
  --paper: light-dark(#fbf7ee, #100e0c);
  --fresh: #5cc4a0;
  --stuffy: #f5c043;
  --stale: #e8604c;
  --stale-text: light-dark(#b93723, #ff9482);
  --draft-text: light-dark(#1a5fb4, #8cc2ff);
  --rain: #3f8fdc;
}

html, body { background: var(--paper); }

/* This keeps a focused control from scrolling to under the playback bar. */
.transport ~ *, .transport ~ * * { scroll-margin-top: 7.5rem; }

.side-a { --side: #7550c2; }
.side-b { --side: #147a9e; }

.class-foxes { --class: #d9480f; }
.class-owls { --class: #6741d9; }
.class-frogs { --class: #237a38; }
.class-whales { --class: #1769c4; }
.class-bees { --class: #a87b00; }
.class-rabbits { --class: #c2257c; }

.fresh { --air: var(--fresh); }
.stuffy { --air: var(--stuffy); }
.stale { --air: var(--stale); }

/* What's behind writing on a plan. Children show faintly through it. */
.plate { fill: white; fill-opacity: 0.88; }

/* Design A is always on the left and design B on the right, until there's no room for both. */
.pair {
  display: grid;
  grid-template-columns: repeat(2, minmax(0, 1fr));
  gap: 1rem;
}

.panel {
  padding: 1rem;
  border: 1px solid var(--border);
  border-radius: 16px;
  background: var(--card);
}

.panel tr, .panel th { --row-background: var(--card); }

/* Headings and cells wrap, so that both designs' columns stay in sight on a tablet. */
@media (min-width: 769px) and (max-width: 1200px) {
  .panel :is(th, th *, td) { white-space: normal; }
  .panel :is(th, td) { padding-inline: 0.3rem; }
}

.choices { display: flex; flex-wrap: wrap; gap: 0.375rem; }
.choices button { border-radius: 2rem; }

.choices button[aria-pressed="true"] {
  border-color: transparent;
  background: var(--primary);
  color: var(--primary-foreground);
}

@media (max-width: 800px) {
  .pair { grid-template-columns: minmax(0, 1fr); }
  .panel { padding: 0.75rem; }
}
