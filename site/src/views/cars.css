rect, path { fill: var(--paint); stroke: #1c2833; stroke-width: 1.1; stroke-linejoin: round }

text {
  fill: var(--lettering);
  font-size: 9px;
  font-weight: 700;
  text-anchor: middle;
  dominant-baseline: central;
}
