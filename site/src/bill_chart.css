figure { margin: 0 }
figcaption { color: var(--muted-foreground); font-size: 1em }
svg { display: block; width: 100%; height: auto }
text { font-size: 12px; text-anchor: middle }

.area { fill: var(--primary); opacity: .09 }
.line { fill: none; stroke: var(--primary-text); stroke-width: 2; stroke-linejoin: round }
.break { stroke: var(--muted-foreground); stroke-dasharray: 2 4; opacity: .5 }
.tick { fill: var(--muted-foreground) }
.now { fill: var(--primary-text); stroke: var(--card); stroke-width: 2 }
.padded { fill: #e09b00; stroke: var(--card); stroke-width: 2 }
.label { fill: var(--foreground); font-weight: 650; stroke: var(--card); stroke-width: 3; paint-order: stroke }
