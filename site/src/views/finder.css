.finder { width: min(64rem, 100vw - 1.5rem); max-width: none }
.finder h2 { font-family: var(--font-heading); font-size: 1.35rem }
.finder :global(:is(td, th)) { height: auto; padding: 2px; border: 0 }
.finder :global(th:not(:first-child)) { text-align: center }
.finder :global(table) { margin-bottom: auto }
.finder :global(#year) { min-height: 26rem; margin-top: 0.75rem }

.quote {
  display: flex;
  justify-content: space-between;
  align-items: baseline;
  gap: 0.4rem;
  width: 100%;
  padding: 0.35rem 0.45rem;
  border-radius: 4px;
  font-size: 0.8125rem;
  font-variant-numeric: tabular-nums;
  white-space: nowrap;
}

.quote small { color: inherit; opacity: 0.75 }
.quote:hover { box-shadow: inset 0 0 0 1px var(--foreground) }
.cheapest { font-weight: 700 }
.cheapest small::after { content: " ★" }
.quote[aria-pressed="true"] { box-shadow: inset 0 0 0 2px var(--primary) }

footer { display: flex; justify-content: space-between; align-items: center }
footer label { display: flex; align-items: center; gap: 0.5rem; white-space: nowrap }

@media print {
  .finder { width: auto }
  .quote { flex-wrap: wrap; gap: 0 0.2rem; padding: 0.25rem 0.2rem; font-size: 7.5pt; overflow-wrap: anywhere; white-space: normal }
}
