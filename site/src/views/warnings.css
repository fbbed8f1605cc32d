.sign { margin-inline-end: 0.2em }
.sign :global(svg) { display: inline; width: 1em; height: 1em; vertical-align: -0.15em; stroke-width: 2.5 }
.sign[data-warning="riverbed"] { color: var(--stop) }
.sign[data-warning="riverbed"] :global(svg) { fill: currentColor }

.mark {
  display: inline-block;
  padding: 0 0.4em;
  border: 1px solid var(--input);
  border-radius: 0.4em;
  font: 400 0.75rem / 1.5 var(--font-sans);
  vertical-align: middle;
  white-space: nowrap;
}

.note { margin: 0; font-size: 0.875rem; line-height: 1.25rem; overflow-wrap: anywhere }
.note .sign { margin-inline-end: 0.4em }

/* A press saves the entry before it. If a warning or a drawdown then came or went, the page would move under the pointer. */
@media screen {
  .cautions { min-height: 2.5rem; margin-block: 0.3rem -0.3rem }
}
