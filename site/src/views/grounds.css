.grass { fill: #cfe8ad; }
.footpath { fill: none; stroke: #ecdfc6; stroke-width: 26; }
.playground { fill: #ecdfc6; }
.markings { fill: none; stroke: white; stroke-width: 2; }
.tree { fill: #6bb26a; }
.tree .top { fill: #86c67a; }
.grass.frosty { fill: #e3eff3; }
.tree.frosty .top { fill: white; }
