path { fill: none; stroke: var(--mark); stroke-linecap: round }
.glow { stroke-width: 24; stroke-opacity: 0.16 }
.glow.selected { stroke-opacity: 0.4 }
.dot { fill: var(--sleeper) }
.chalk { stroke-width: 3; stroke-dasharray: 2 7 }
.peg { fill: var(--land); stroke: var(--mark); stroke-width: 2.5 }
.crosshair { stroke-width: 2.5; visibility: hidden }
:global(:focus-visible) > .crosshair { visibility: visible }
