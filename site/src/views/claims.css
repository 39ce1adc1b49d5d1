.late { color: var(--bad) }
.stats dd { font-size: clamp(1.25rem, 5.5vw, 1.9rem) }

/* Between a phone's cards and a wide window, the table is set tighter so that it needn't scroll. */
@media (min-width: 48.01rem) and (max-width: 76rem) {
  .claims { padding-inline: 1rem }
  .claims :global(table) { font-size: 0.8rem }
  .claims :global(:is(th, td)) { min-width: 0; padding-inline: 0.3rem; white-space: normal }
  .claims :global(thead button *), .code { white-space: normal; text-align: start }
  .code { min-width: 10ch }
  .claims :global(.badge) { margin-inline: 0 }
  .claims :global(td.job-card) { overflow-wrap: anywhere }
  .claims :global(td.claim-number) { white-space: nowrap }
}
