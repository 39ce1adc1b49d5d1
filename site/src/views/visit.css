@media (min-width: 40.01rem) {
  .fields { grid-template-columns: minmax(0, 1fr) minmax(0, 1.5fr) minmax(0, 1.05fr) minmax(9.5rem, 1fr) }
  .visit > :global(:first-child) { grid-column: span 2 }
}

@media (max-width: 40rem) {
  .fields > :global(:has(#field-plate-0, #field-model-0, #field-garage-0)) { grid-column: 1 / -1 }
}

label { gap: 0.3rem }
.earlier { flex-wrap: wrap; align-items: center; justify-content: space-between }

/* The registration is typed onto a German number plate. */
.plate {
  padding-left: 1.6rem;
  border: 2px solid #1c1c1c;
  border-radius: 5px;
  background:
    radial-gradient(circle at 0.55rem 35%, transparent 2.5px, #ffd633 3px 4px, transparent 4.5px),
    linear-gradient(to right, #12409c 1.1rem, white 1.1rem);
  color: #111;
  font: 700 1.05rem var(--font-code);
  text-transform: uppercase;
}
