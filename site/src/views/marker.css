text { paint-order: stroke; stroke: var(--land); stroke-width: 4; stroke-linejoin: round; text-anchor: middle }

.name { fill: var(--foreground); font-size: 15.5px; font-weight: 600 }
.reading { fill: var(--muted-foreground); font-size: 14.5px; font-variant-numeric: tabular-nums }
.reading.spilling { fill: light-dark(#b03f0c, #f58a52); font-weight: 600 }
