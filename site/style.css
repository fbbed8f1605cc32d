@import "stet/look";

@palette { color: #0e6f86; gray: warm }

:root {
  --font-heading: "Iowan Old Style", "Palatino Linotype", Palatino, Georgia, serif;
  --paper: light-dark(#f6f3ec, #100f0d);
  --land: light-dark(#e6efeb, #1e292b);
  --sheet: var(--card);

  /* Each kind of water has one color, on the map and in every chart. */
  --water: light-dark(#2585b5, #58b3e0);
  --spill: light-dark(#d3541b, #f58a52);
  --riverbed: light-dark(#4f9a55, #7cc482);
  --held: light-dark(#6a58c0, #a99af0);
  --power: light-dark(#d99a0b, #f2c14e);
  --stop: light-dark(#a52a2a, #f08080);
}

html, body { background: var(--paper) }

.planner > main {
  display: grid;
  grid-template-columns: minmax(0, 1fr);
  gap: 1rem;
  max-width: 100rem;
  margin: 0 auto;
  padding: 1rem 1.25rem 3rem;
}

/* The red band and its gold edge are those under the eaves of a dzong. */
.top-bar {
  display: flex;
  align-items: center;
  gap: 0.25rem;
  padding: 0.45rem 1.25rem;
  border-bottom: 3px solid #d9a521;
  background: #6e2420;
  color: #fff;
}

.top-bar h1 {
  display: flex;
  align-items: center;
  gap: 0.4rem;
  margin: 0 auto 0 0;
  font-size: 1.25rem;
  white-space: nowrap;
}

.top-bar > button { color: inherit }
.top-bar > button:is(:hover, [aria-expanded="true"]) { background: #ffffff26 }
.top-bar > button:focus-visible { outline-color: #fff }
.top-bar h1 span { font-weight: 400; opacity: 0.85 }

.card { display: grid; grid-template-columns: minmax(0, 1fr); align-content: start; gap: 0.9rem; background: var(--sheet) }
.card :is(h2, h3) { font-family: var(--font-heading) }
.card > *, .card > header h2 { margin-block: 0 }
.card h2 { font-size: 1.35rem }
.card h3 { font-size: 1.1rem }
.card hgroup p { max-width: 62rem; font-size: 0.875rem }

.unread { display: flex; flex-wrap: wrap; align-items: center; gap: 0.4rem 0.75rem; margin: 0 }
.unread p { margin: 0 }

.verdict > p { margin: 0; font-family: var(--font-heading) }
.verdict .question { color: var(--muted-foreground); font-size: 1.05rem }
.verdict strong:last-of-type { margin-inline-end: 0.5rem; white-space: nowrap }
.verdict .answer { font-size: 1.6rem; line-height: 1.25 }
.verdict small { display: inline-block; color: var(--muted-foreground); font: 0.875rem var(--font-sans) }
.drawdown { margin: 0; font-size: 0.875rem; line-height: 1.25rem; overflow-wrap: anywhere }

.workspace { display: grid; grid-template-columns: minmax(0, 1fr) 24rem; gap: 1rem }
.workspace .river { grid-template-rows: auto auto auto 1fr; gap: 0; padding: 0; overflow: hidden }
.workspace aside { padding: 0.2rem 1rem 1rem }
.workspace h3 { margin: 0 }

.map-tools { display: flex; flex-wrap: wrap; align-items: center; gap: 0.1rem; padding: 0.3rem 0.5rem }
.map-tools small { margin-inline-start: 0.75rem }
.map-tools .end { display: flex; margin-inline-start: auto }

.panel { display: flex; flex-direction: column; gap: 0.75rem; margin: 0; padding: 0 }
.panel > * { flex: none }
.panel > .cells { flex: 0 1 auto; min-height: 8rem }
.panel p { margin: 0; font-size: 0.875rem }
.place-list { display: flex; flex-wrap: wrap; gap: 0.3rem }
.place-list small { width: 100% }
.place-list button { max-width: 100%; overflow: hidden }

.fields { display: grid; grid-template-columns: repeat(2, minmax(0, 1fr)); gap: 0.7rem; align-items: start }
.fields .full, .fields label:has(small) { grid-column: 1 / -1 }
.fields label { scroll-margin-block: 0.5rem }
.fields input { min-width: 0 }
.fields .unit { color: var(--muted-foreground); font-size: 0.8125rem; font-weight: 400; white-space: nowrap }
.fields .rule { display: none; font-size: 0.8125rem; font-weight: 400 }
.fields label:has(:invalid) .rule { display: block }
.fields .input:has(:invalid) { outline: 2px solid var(--destructive) }

.pair { display: grid; grid-template-columns: minmax(0, 3fr) minmax(32rem, 2fr); gap: 1rem }

/* A press saves the entry before it. If a warning or a drawdown then came or went, the page would move under the pointer. */
@media screen {
  .cautions { min-height: 2.5rem; margin-block: 0.3rem -0.3rem }
  .verdict .cautions { min-height: 3.75rem }
}

@media (max-width: 78rem) {
  .verdict small { display: block }
}

/* Beside the map, the panel is as tall as the map, and scrolls. */
@media screen and (min-width: 68.01rem) {
  .workspace aside { min-height: 36rem; contain: size; grid-template-rows: auto minmax(0, 1fr); gap: 0; padding-bottom: 0 }
  .panel { margin-inline: -1rem; padding: 0.75rem 1rem; overflow-y: auto }
}

@media (max-width: 68rem) {
  .workspace, .pair { grid-template-columns: minmax(0, 1fr) }
}

@media (max-width: 40rem) {
  .planner > main { padding: 0.75rem 0.6rem 2rem }
  .top-bar { padding-inline: 0.6rem }
  .top-bar h1 span { display: none }
  .verdict .answer { font-size: 1.3rem }
  .map-tools button { gap: 0.15rem; padding-inline: 0.3rem }
}

@media screen {
  .paper-only { display: none !important }
}

@media print {
  .screen-only, button:not(table button) { display: none !important }

  /* The headline and the table of dates have all that the shutdown's panel does. */
  .workspace aside:has(.dates, .place-list, .empty):not(:has(dialog)), .fields label:has([value=""]:checked) { display: none }

  html, body { background: none }
  .top-bar { padding-inline: 10px; background: none; color: inherit }
  .planner > main { padding: 0.75rem 10px 0; overflow-wrap: break-word }
  .card { padding: 0; border: 0; box-shadow: none }
  .workspace > *, .pair > *, #fate { break-inside: avoid }
  .card :is(h2, hgroup) { break-after: avoid }
  .terms { margin-block: 0.3rem; font-size: 0.875rem }
}
