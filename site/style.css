/* The colors and the page's frame. A view's own styles are beside it, in src/views. */
@import "stet/look";

@palette { color: #0e6f86; gray: warm }

:root {
  --font-heading: "Iowan Old Style", "Palatino Linotype", Palatino, Georgia, serif;
  --paper: light-dark(#f6f3ec, #100f0d);
  --land: light-dark(#e6efeb, #1e292b);
  --sheet: var(--card);

  /* Each kind of water has one color, on the map and in every chart. */
  --water: light-dark(#2585b5, #58b3e0);
  --spill: light-dark(#d3541b, #f58a52);
  --riverbed: light-dark(#4f9a55, #7cc482);
  --held: light-dark(#6a58c0, #a99af0);
  --power: light-dark(#d99a0b, #f2c14e);
  --stop: light-dark(#a52a2a, #f08080);
}

html, body { background: var(--paper) }

.planner > main {
  display: grid;
  grid-template-columns: minmax(0, 1fr);
  gap: 1rem;
  max-width: 100rem;
  margin: 0 auto;
  padding: 1rem 1.25rem 3rem;
}

.card { display: grid; grid-template-columns: minmax(0, 1fr); align-content: start; gap: 0.9rem; background: var(--sheet) }
.card :is(h2, h3) { font-family: var(--font-heading) }
.card > *, .card > header h2 { margin-block: 0 }
.card h2 { font-size: 1.35rem }
.card h3 { font-size: 1.1rem }
.card hgroup p { max-width: 62rem; font-size: 0.875rem }

.workspace { display: grid; grid-template-columns: minmax(0, 1fr) 24rem; gap: 1rem }
.workspace .river { grid-template-rows: auto auto auto 1fr; gap: 0; padding: 0; overflow: hidden }

@media (max-width: 68rem) {
  .workspace { grid-template-columns: minmax(0, 1fr) }
}

@media (max-width: 40rem) {
  .planner > main { padding: 0.75rem 0.6rem 2rem }
}

@media screen {
  .paper-only { display: none !important }
}

@media print {
  .screen-only, button:not(table button) { display: none !important }

  html, body { background: none }
  .planner > main { padding: 0.75rem 10px 0; overflow-wrap: break-word }
  .card { padding: 0; border: 0; box-shadow: none }
  .workspace > * { break-inside: avoid }
  .card :is(h2, hgroup) { break-after: avoid }
}
