text { fill: #26323b; font-variant-numeric: tabular-nums; }

.floor { stroke: #4b5661; stroke-width: 3; stroke-linejoin: round; transition: fill 0.25s; }
.door { stroke: #fffaf0; stroke-width: 4; }

.name { font-size: 14px; font-weight: 700; }
.reading { font-size: 15px; }
.reading tspan { font-size: 10px; }

.face { fill: none; stroke: #26323b; stroke-width: 1.6; stroke-linecap: round; }
.face circle { fill: #ffffffcc; stroke-width: 1.2; }

.ducts { fill: var(--side); opacity: 0.45; }
.ducts path { stroke: var(--side); }

.fan circle { fill: var(--side); }
.fan path { fill: white; }

/* A click on any of these goes through to the room beneath. */
.sign, .ducts, .door { pointer-events: none; }

@media (max-width: 1100px) {
  .name, .reading { font-size: 19px; }
  .reading tspan { font-size: 13px; }
}
