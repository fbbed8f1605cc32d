.verdict > p { margin: 0; font-family: var(--font-heading) }
.verdict .question { color: var(--muted-foreground); font-size: 1.05rem }
.verdict strong:last-of-type { margin-inline-end: 0.5rem; white-space: nowrap }
.verdict .answer { font-size: 1.6rem; line-height: 1.25 }
.verdict small { display: inline-block; color: var(--muted-foreground); font: 0.875rem var(--font-sans) }

/* The headline may have a drawdown as well as both warnings. */
@media screen {
  .verdict :global(.cautions) { min-height: 3.75rem }
}

@media (max-width: 78rem) {
  .verdict small { display: block }
}

@media (max-width: 40rem) {
  .verdict .answer { font-size: 1.3rem }
}

@media print {
  .terms { margin-block: 0.3rem; font-size: 0.875rem }
}
