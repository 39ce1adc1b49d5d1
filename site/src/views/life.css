.life { display: grid; align-items: start; gap: 1rem 1.5rem; grid-template-columns: minmax(0, 1fr) }
.readings { display: grid; gap: 0.85rem }

.no-chart {
  display: grid;
  align-self: stretch;
  place-items: center;
  padding: 1rem 2rem;
  border-radius: var(--radius);
  background: var(--desk);
  text-align: center;
}

@media (min-width: 48rem) {
  .life { grid-template-columns: minmax(0, 1fr) minmax(0, 1fr) }
}
