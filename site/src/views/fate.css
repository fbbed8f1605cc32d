[data-part="sold_before"] { --part: var(--power) }
[data-part="spilled"] { --part: var(--spill) }
[data-part="sold_during"] { --part: color-mix(in srgb, var(--water) 45%, var(--sheet)) }
[data-part="sold_later"] { --part: var(--water) }
[data-part="still_held"] { --part: var(--held) }
[data-part="riverbed"] { --part: var(--riverbed) }

.missed { margin: 0 }

.parts { display: flex; height: 1.75rem; overflow: hidden; border-radius: var(--radius); print-color-adjust: exact }
.parts span { flex-basis: 0; background: var(--part); transition: flex-grow 0.3s }
.parts .below { background: repeating-linear-gradient(135deg, var(--part) 0 3px, transparent 3px 7px) }
.zero { width: 3px; margin-inline: 3px; background: var(--foreground) }

dl { display: grid; grid-template-columns: repeat(auto-fit, minmax(11rem, 1fr)); gap: 0.75rem; margin: 0 }
dl div { padding-inline-start: 0.6rem; border-inline-start: 4px solid var(--part) }
dt { font-size: 0.875rem; font-weight: 400 }
dd { margin: 0; font-size: 0.8125rem }
.figure { font-size: 1.25rem; font-weight: 600; font-variant-numeric: tabular-nums }

@media print {
  dl { break-inside: avoid }
}
