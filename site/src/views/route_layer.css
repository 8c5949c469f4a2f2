path { --route: light-dark(#f7a823, #9a6410); fill: none; stroke-linejoin: round }
.stand { stroke: var(--route); stroke-opacity: 0.4; stroke-width: 21 }
.out-of-reach { stroke: var(--stop); stroke-opacity: 0.35; stroke-width: 14 }
.way { stroke: color-mix(in srgb, var(--route) 42%, var(--land)); stroke-width: 11 }
.way.current { stroke: var(--route) }

.flag rect { fill: var(--route); stroke: var(--land); stroke-width: 1.5 }

.flag text {
  fill: #1c2833;
  font-size: 11px;
  font-weight: 700;
  text-anchor: middle;
  dominant-baseline: central;
}
