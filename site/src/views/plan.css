.plan { display: grid; gap: 0.6rem; align-content: start; padding: 0.75rem; }
svg { display: block; width: 100%; border-radius: 10px; user-select: none; }

[role="button"] { cursor: pointer; }
[role="button"]:hover, [role="button"]:focus-visible { filter: brightness(0.93); }
