.labor :global(td) { height: auto; padding-block: 0.35rem }
.total { font-weight: 700 }
.share { display: inline-flex; align-items: center; gap: 0.5rem; white-space: nowrap }

i { height: 0.7rem; border-radius: 3px; background: var(--good); print-color-adjust: exact }

.twice { color: var(--shared) }
.twice i {
  background: repeating-linear-gradient(135deg, var(--shared) 0 1.5px, transparent 1.5px 4.5px);
  box-shadow: inset 0 0 0 1px var(--shared);
}

@media screen and (max-width: 40rem) {
  .labor :global(:is(th, td)) { min-width: 0; padding-inline: 0.3rem; font-size: 0.78rem; white-space: normal }
  .labor :global(:is(th, td):nth-child(2)), .badge { display: none }
  .share { flex-direction: column; align-items: start; gap: 0.1rem }
  i { height: 0.45rem }
}

/* Paper can't scroll, so a column for each of six repairs has to fit. */
@media print {
  .labor :global(:is(th, td)) { min-width: 0; padding-inline: 0.3rem; font-size: 0.75rem; white-space: normal }
  .share { flex-direction: column; align-items: start; gap: 0.1rem }
  i { height: 0.4rem }
}
