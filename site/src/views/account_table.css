.total { font-weight: 600 }
.ledger :global(tr:has(.total)) { --row-background: var(--muted) }
