text { paint-order: stroke; stroke: var(--land); stroke-width: 4; stroke-linejoin: round; text-anchor: middle }

.name { fill: var(--foreground); font-size: 15.5px; font-weight: 600 }
.reading { fill: var(--muted-foreground); font-size: 14.5px; font-variant-numeric: tabular-nums }
.reading.spilling { fill: light-dark(#b03f0c, #f58a52); font-weight: 600 }

.body { cursor: grab; outline: none }
.halo { fill: transparent; stroke-width: 2 }
.body:hover .halo { fill: color-mix(in srgb, var(--sheet) 40%, transparent) }
.body[aria-pressed="true"] .halo { fill: color-mix(in srgb, var(--sheet) 55%, transparent); stroke: var(--primary) }
.body:focus-visible .halo { stroke: var(--ring); stroke-width: 4 }
.target .halo { stroke: var(--water); stroke-dasharray: 6 5 }

.port { cursor: crosshair }
.grip { fill: transparent }
.dot { fill: var(--sheet); stroke: var(--water); stroke-width: 2.5; transition: scale 0.15s }
.port:hover .dot { scale: 1.5 }

.loose circle { fill: #f2b824 }
.loose path { stroke: #3a2a00; stroke-width: 2.6; stroke-linecap: round }
