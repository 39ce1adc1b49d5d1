.editor { display: grid; align-items: start; gap: 1.25rem; grid-template-columns: minmax(0, 1fr) }
.sheets { display: grid; gap: 1.25rem; grid-template-columns: minmax(0, 1fr); outline: none }

.add {
  min-height: 3.25rem;
  border: 2px dashed var(--input);
  border-radius: 12px;
  background: transparent;
  box-shadow: none;
  color: var(--primary-text);
}

.add:hover { background: var(--card) }

.intro { margin: 0 0 1rem; color: var(--muted-foreground) }
.intro strong { color: var(--foreground) }

.running-total {
  position: fixed;
  z-index: 5;
  inset: auto 0 0;
  display: flex;
  align-items: center;
  gap: 0.5rem;
  width: 100%;
  padding: 0.6rem 1rem;
  border-radius: 0;
  background: var(--navy);
  color: white;
}

.running-total strong { color: var(--signal); font-size: 1.25rem }
.more { display: flex; align-items: center; gap: 0.3rem; margin-left: auto }

@media (min-width: 68rem) {
  .running-total { display: none }
  .editor { grid-template-columns: minmax(0, 1fr) 23rem }
}
