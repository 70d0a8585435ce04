.flow-tag { pointer-events: none; }
text { fill: #26323b; font-size: 12px; font-variant-numeric: tabular-nums; text-anchor: middle; }
tspan { font-size: 9px; }

/* The plans are small here, so their writing takes more of them. */
@media (max-width: 1100px) {
  .flow-tag { scale: 1.7; }
}
