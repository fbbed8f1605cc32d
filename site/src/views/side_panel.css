aside.card { padding: 0.2rem 1rem 1rem }
aside :global(h3) { margin: 0 }

.panel { display: flex; flex-direction: column; gap: 0.75rem; margin: 0; padding: 0 }
.panel > :global(*) { flex: none }
.panel > :global(.cells) { flex: 0 1 auto; min-height: 8rem }
.panel :global(p) { margin: 0; font-size: 0.875rem }

/* Beside the map, the panel is as tall as the map, and scrolls. */
@media screen and (min-width: 68.01rem) {
  aside.card { min-height: 36rem; contain: size; grid-template-rows: auto minmax(0, 1fr); gap: 0; padding-bottom: 0 }
  .panel { margin-inline: -1rem; padding: 0.75rem 1rem; overflow-y: auto }
}

/* The headline and the table of dates have all that the shutdown's panel does. */
@media print {
  aside:global(:has(.dates, .place-list, .empty):not(:has(dialog))) { display: none }
}
