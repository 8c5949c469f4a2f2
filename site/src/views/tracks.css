path { fill: none }
text { dominant-baseline: central; text-anchor: middle }

.water { fill: var(--water) }
.wave { stroke: var(--wave); stroke-linecap: round }
.apron { fill: var(--apron) }
.bollards { stroke: var(--rail); stroke-width: 3; stroke-dasharray: 0 24; stroke-linecap: round }
.hull { fill: light-dark(#fdfcf8, #8fa3b3); stroke: #35506a; stroke-width: 1.5 }
.bridge { fill: #35506a }
.hatch { fill: light-dark(#b9c8d3, #5d7488) }

.sleepers { stroke: var(--sleeper); stroke-width: 9; stroke-dasharray: 1.6 3.4 }
.rail { stroke: var(--rail); stroke-width: 2.4 }
.buffer { stroke: var(--stop); stroke-width: 4; stroke-linecap: round }
.joint { stroke: var(--rail); stroke-width: 1.8 }
.blades { fill: var(--land); stroke: var(--rail); stroke-width: 2 }

.switch rect { fill: var(--rail) }
.switch text { fill: var(--land); font-weight: 700 }

.caption {
  fill: var(--foreground);
  font-weight: 600;
  paint-order: stroke;
  stroke: var(--land);
  stroke-linejoin: round;
}

.length { fill: var(--muted-foreground); font-weight: 400 }
