path { fill: none; stroke: var(--mark); stroke-linecap: round }
.glow { stroke-width: 24; stroke-opacity: 0.16 }
.glow.selected { stroke-opacity: 0.4 }
