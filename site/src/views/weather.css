rect { fill: #4a6c8f; opacity: 0.25; }
ellipse { fill: #a5cdee; }
path { stroke: #3479c0; stroke-width: 1.4; stroke-linecap: round; opacity: 0.75; }
