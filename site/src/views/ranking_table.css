.marks { white-space: normal }
:global(#ranking tr:has([aria-pressed="true"])) { --row-background: color-mix(in srgb, var(--power) 14%, var(--sheet)) }

/* A lead-in adds two columns, so each has less room. */
#ranking.has-lead-in :global(th button) { text-align: inherit; white-space: normal }

@media screen and (min-width: 68.01rem) {
  #ranking.has-lead-in :global(:is(th, td)) { width: auto; min-width: 0; padding-inline: 0.35rem }
}

@media print {
  :global(#ranking) .link { display: block; width: 8.5em }
  .marks { display: grid; justify-items: end; gap: 1px }
  .marks :global(.mark) { font-size: 7pt }

  #ranking.has-lead-in :global(:is(th, td, .mark)) { padding-inline: 2px; font-size: 6.5pt }
  #ranking.has-lead-in .link { width: 7.7em }
}
