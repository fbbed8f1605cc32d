.phases { position: relative; height: 8px; border-bottom: 1px solid var(--border) }
.phases span { position: absolute; inset-block: 0 }

/* A few hours of a long run would be too thin to see. */
[data-phase] { print-color-adjust: exact }
[data-phase="stopped"] { min-width: 3px; background: var(--stop) }
[data-phase="drawdown"] { min-width: 7px; background: repeating-linear-gradient(135deg, var(--foreground) 0 1.5px, transparent 1.5px 4px) }

.phases-key { display: flex; flex-wrap: wrap; gap: 0 1rem; color: var(--muted-foreground); font-size: 0.8125rem }
.phases-key i { display: inline-block; width: 1rem; height: 8px; margin-inline-end: 0.3rem }
