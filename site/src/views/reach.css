path { fill: none }

.bed { stroke: light-dark(#a99d86, #69645a); stroke-width: 2; stroke-dasharray: 2 5; stroke-linecap: round }
.water { stroke: var(--water); transition: stroke-width 0.2s linear }
.riverbed .water { stroke: var(--riverbed) }
.riverbed .water.spill { stroke: var(--spill) }
.current { stroke: var(--land); stroke-opacity: 0.75; stroke-width: 1.6; stroke-dasharray: 6 18; stroke-linecap: round }
.touch { stroke: transparent; stroke-width: 20; cursor: pointer }

.travel rect { fill: var(--sheet); stroke: var(--border) }
.travel text { fill: var(--muted-foreground); font-size: 13px; text-anchor: middle }

@media (prefers-reduced-motion: no-preference) {
  .current { animation: flow 1.1s linear infinite }
}

@keyframes flow { to { stroke-dashoffset: -24 } }
