g { pointer-events: none; }
path { stroke-linecap: round; }

.outlines { stroke: #ffffffd9; stroke-width: 10; }
.bodies { stroke: var(--class, #aab4c0); stroke-width: 7.6; }
.heads { stroke-width: 5.6; }
.tone-0 { stroke: #e0a878; }
.tone-1 { stroke: #5d3a26; }
.tone-2 { stroke: #a86f45; }
.mascot { font-size: 16px; text-anchor: middle; }
.spotlight { fill: white; stroke: var(--class); stroke-width: 2.5; }
