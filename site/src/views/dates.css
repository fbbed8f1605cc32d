.heading { display: flex; align-items: center; justify-content: space-between; margin-block: 0.2rem -0.3rem }

.dates { display: grid; gap: 2px; margin: 0; padding: 0; list-style: none; outline: none }
.dates li { display: flex; align-items: center; justify-content: space-between; gap: 0.15rem }

.plain {
  display: grid;
  flex: 1;
  grid-template-columns: 1.4rem 1fr auto;
  gap: 0.2rem 0.45rem;
  align-items: center;
  padding: 0.4rem 0.45rem;
  border-radius: var(--radius);
  font-size: 0.8125rem;
  text-align: start;
}

.plain:hover { background: var(--muted) }
.plain[aria-pressed="true"] { background: color-mix(in srgb, var(--power) 16%, var(--sheet)) }

.rank {
  grid-row: span 2;
  border-radius: 50%;
  background: var(--secondary);
  font-weight: 600;
  line-height: 1.4rem;
  text-align: center;
}

li:first-child .rank { background: var(--primary); color: var(--primary-foreground) }
.cost { font-weight: 600; font-variant-numeric: tabular-nums }
.bar { grid-column: 2 / -1; max-width: 100%; height: 4px; border-radius: 2px; background: var(--power); transition: width 0.3s }

.new-date { display: grid; grid-template-columns: minmax(0, 1fr) auto auto; gap: 0.4rem }
.new-date p { grid-column: 1 / -1; margin: 0; font-size: 0.875rem }
