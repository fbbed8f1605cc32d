/* A grid scrolls itself into view at a press, which would put another row under the pointer. */
.cells:hover :global([role="grid"]) { scroll-margin-block: -100rem }

.cells :global(:is(td, th)) { position: relative }

/* On paper they have the ledger's sizes. */
@media screen {
  .cells :global(:is(td, th)) { height: 1.65rem; padding: 0 0.5rem; font-size: 0.8125rem }
}

:global(.cell-rule) { padding: 0.35rem 0.6rem; border: 1px solid var(--destructive); border-radius: var(--radius); background: var(--sheet); text-align: start; white-space: normal; pointer-events: none }

/* This hides the grid's own line of news. `is_tally_wrong` in cells.stet says when. */
.cells.hides-news + :global(.grid-news) { visibility: hidden }
