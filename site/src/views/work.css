.work { display: grid; align-items: start; gap: 0.75rem 1.5rem }
.work :global(input:not([type=checkbox])) { width: 100% }
.steps { display: grid; gap: 0.35rem 1.5rem; margin-top: 0.6rem }
.steps label { display: flex; align-items: center; gap: 0.5rem; font-weight: 400 }
.steps .muted { margin-left: auto; white-space: nowrap }
details { margin: 0; padding: 0.5rem 0.85rem; border: 1px solid var(--border); border-radius: var(--radius) }
summary { padding: 0; min-height: 0 }

@media (min-width: 48rem) {
  .work { grid-template-columns: 16.5rem minmax(0, 1fr) }
  .work > details { margin-top: 1.55rem }
  .work > .waiting { margin-top: 2.1rem }
}
