.pair { display: grid; grid-template-columns: minmax(0, 3fr) minmax(32rem, 2fr); gap: 1rem }

@media (max-width: 68rem) {
  .pair { grid-template-columns: minmax(0, 1fr) }
}

@media print {
  .pair > * { break-inside: avoid }
}
