svg { border-radius: var(--radius); background: var(--land) }
.room { stroke: var(--route); stroke-opacity: 0.4; stroke-width: 24 }
.line, circle { fill: none; stroke: var(--rail); stroke-width: 2.4 }
circle { fill: var(--land) }
rect { fill: var(--paint); stroke: #1c2833 }
text { fill: var(--foreground); font-size: 12px; text-anchor: middle }
