.option { display: flex; align-items: baseline; gap: 0.6rem }
.code::placeholder { font-family: var(--font-sans); font-weight: 400 }
label { gap: 0.3rem; grid-column: 1 / -1 }

@media (min-width: 48rem) {
  .fields { grid-template-columns: minmax(0, 1fr) minmax(0, 1fr) minmax(0, 2fr) }
  label { grid-column: auto }
}
