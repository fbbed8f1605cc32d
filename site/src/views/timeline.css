.timeline { display: flex; flex-wrap: wrap; align-items: center; gap: 0.5rem 0.9rem; padding: 0.6rem 1rem }

#now { display: grid; width: 13.5rem; margin: 0; font-variant-numeric: tabular-nums; line-height: 1.3 }
#now small { color: var(--muted-foreground) }

.track { display: grid; flex: 1 1 12rem; gap: 3px }
.key { display: flex; flex-basis: 100%; justify-content: center; margin-block: -0.4rem -0.2rem }
.track input { width: 100%; margin: 0 }

#balance { display: flex; flex-wrap: wrap; align-content: center; gap: 0.3rem 0; margin: 0; padding: 0.5rem 1rem; border-top: 1px solid var(--border) }
#balance div { position: relative; flex: 1 1 8.5rem; text-align: center; line-height: 1.35 }
#balance [data-sign]::before { content: attr(data-sign); position: absolute; inset: auto auto 0 -0.3rem; color: var(--muted-foreground) }
dt { color: var(--muted-foreground); font-size: 0.8125rem; font-weight: 400 }
dd { margin: 0; font-weight: 600; font-variant-numeric: tabular-nums }

@media (max-width: 40rem) {
  #balance { display: grid }
  #balance div { display: flex; justify-content: space-between; padding-inline-start: 1rem }
  #balance [data-sign]::before { inset-inline-start: 0 }
}
