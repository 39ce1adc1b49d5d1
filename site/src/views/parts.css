.option { display: flex; align-items: baseline; gap: 0.6rem }
.code::placeholder { font-family: var(--font-sans); font-weight: 400 }

/* There's room for a mistake to appear without moving the parts below from under the pointer. */
.fields > :global(.field) { min-height: 5.7rem; align-content: start }
.fields { row-gap: 0; margin-bottom: -1rem }
label { margin-bottom: 1rem; gap: 0.3rem; grid-column: 1 / -1 }

@media (min-width: 48rem) {
  .fields { grid-template-columns: minmax(0, 1fr) minmax(0, 1fr) minmax(0, 2fr) }
  label { grid-column: auto }
}
