header > div { flex: 1 }

.tile {
  display: grid;
  width: 2.6rem;
  height: 2.6rem;
  place-items: center;
  border-radius: 10px;
  background: var(--navy);
  color: var(--signal);
  font-size: 1.3rem;
}

.parts, .part { display: grid; gap: 0.85rem; grid-template-columns: minmax(0, 1fr) }
.part { padding-top: 1rem; border-top: 1px solid var(--border) }
.option { display: flex; align-items: baseline; gap: 0.6rem }
.code::placeholder { font-family: var(--font-sans); font-weight: 400 }
label { gap: 0.3rem }

.beside { align-items: start; gap: 1rem 1.5rem }

.no-chart {
  display: grid;
  align-self: stretch;
  place-items: center;
  padding: 1rem 2rem;
  border-radius: var(--radius);
  background: var(--desk);
  text-align: center;
}

@media (max-width: 47.99rem) {
  .three > label { grid-column: 1 / -1 }
}

@media (min-width: 48rem) {
  .three { grid-template-columns: minmax(0, 1fr) minmax(0, 1fr) minmax(0, 2fr) }
  .beside { grid-template-columns: minmax(0, 1fr) minmax(0, 1fr) }
}
