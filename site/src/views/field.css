.fields { display: grid; grid-template-columns: repeat(2, minmax(0, 1fr)); gap: 0.7rem; align-items: start }
.fields :global(.full), .fields label:has(small) { grid-column: 1 / -1 }
.fields :global(label) { scroll-margin-block: 0.5rem }
.fields input { min-width: 0 }
.fields .unit { color: var(--muted-foreground); font-size: 0.8125rem; font-weight: 400; white-space: nowrap }
.fields .rule { display: none; font-size: 0.8125rem; font-weight: 400 }
.fields label:has(:invalid) .rule { display: block }
.fields .input:has(:invalid) { outline: 2px solid var(--destructive) }

/* A list with nothing chosen isn't printed. */
@media print {
  .fields :global(label:has([value=""]:checked)) { display: none }
}
