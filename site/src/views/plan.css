/* The two plans stay level, even if only one's summary runs to a second line. */
.plan { display: grid; grid-row: span 3; grid-template-rows: subgrid; gap: 0.6rem; padding: 0.75rem; }
svg { display: block; width: 100%; border-radius: 10px; user-select: none; }

[role="button"] { cursor: pointer; }
[role="button"]:hover, [role="button"]:focus-visible { filter: brightness(0.93); }

@media (max-width: 1100px) {
  .picture { margin-inline: -0.75rem; }
  svg { border-radius: 0; }
}
