:global(#dams th button) { text-align: inherit; white-space: normal }

@media print {
  .dam { display: block; width: 8.5em }
}
