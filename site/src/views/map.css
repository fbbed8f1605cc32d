svg { display: block; width: 100%; user-select: none; touch-action: none }

.sky { fill: light-dark(#eef5f7, #171f25) }
.ridge { fill: light-dark(#7fa36f, #6f9c7c); fill-opacity: 0.075 }
.hint { fill: var(--muted-foreground); font-size: 22px; text-anchor: middle }
.pulled { fill: none; stroke: var(--water); stroke-width: 3; stroke-dasharray: 7 6 }

/* On a phone, the zoom buttons would cover a corner of the sheet. */
@media (max-width: 40rem) {
  svg { margin-bottom: 2.75rem }
}
