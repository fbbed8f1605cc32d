[data-measure="earned"] { --series: var(--power) }
[data-measure="stored"] { --series: var(--water) }
[data-measure="spilled"] { --series: var(--spill) }

header { display: flex; flex-wrap: wrap; align-items: center; justify-content: space-between; gap: 0.5rem }
select { width: auto; max-width: 100% }

figure { margin: 0 }
figcaption { display: flex; flex-wrap: wrap; align-items: baseline; gap: 0 0.7rem; margin: 0 0 0.25rem; color: inherit; font-size: 0.8125rem; font-variant-numeric: tabular-nums }
figcaption small { margin-inline-start: auto }

.key::before, .stopped::before { content: ""; display: inline-block; width: 1rem; height: 0.65rem; margin-inline-end: 0.3rem }
.without::before { height: 0.25rem; border-top: 2px dashed var(--foreground); vertical-align: 0.05rem }
.with::before { background: color-mix(in srgb, var(--series) 60%, transparent) }
.stopped::before { background: color-mix(in srgb, var(--stop) 16%, transparent) }

svg { display: block; width: 100%; height: 6.5rem; border-bottom: 1px solid var(--input); cursor: crosshair; touch-action: pan-y }
path { vector-effect: non-scaling-stroke }
.stoppage { fill: var(--stop); fill-opacity: 0.09 }
.drawing-down { fill: none; stroke: var(--muted-foreground); stroke-dasharray: 1 3; vector-effect: non-scaling-stroke }
.shut { fill: var(--series); fill-opacity: 0.6 }
.normal { fill: none; stroke: var(--foreground); stroke-width: 1.3; stroke-dasharray: 4 2 }
.cursor { stroke: var(--primary-text); stroke-width: 1.5 }

.axis { display: flex; flex-wrap: wrap; justify-content: space-between; gap: 0 1rem; margin: -0.5rem 0 0; color: var(--muted-foreground); font-size: 0.8125rem }
