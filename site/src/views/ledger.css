/* The water account and the cells take the class too, so none of these is kept to this file's views. */
:global(.ledger) { font-variant-numeric: tabular-nums }
:global(.ledger button) { white-space: nowrap }

@media print {
  /* A heading, a date or a cost that's pressed on the screen is plain text on paper. */
  :global(.ledger button) { height: auto; margin: 0; padding: 0; color: inherit; font: inherit; text-align: inherit; text-decoration: none; white-space: normal }
  :global(.ledger th svg) { display: none }

  /* Words wrap to leave the figures room, and a figure wraps only if it still wouldn't fit. */
  :global(.ledger :is(th, td)) { width: auto; min-width: 0; height: auto; padding: 0.3rem 3px; font-size: 7.5pt; white-space: normal }
  :global(.ledger td) { overflow-wrap: anywhere }
  :global(.ledger th) { max-width: 6em }
}
