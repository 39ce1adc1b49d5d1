.editor { display: grid; align-items: start; gap: 1.25rem; grid-template-columns: minmax(0, 1fr) }
.sheets { display: grid; gap: 1.25rem; grid-template-columns: minmax(0, 1fr); outline: none }

.add {
  min-height: 3.25rem;
  border: 2px dashed var(--input);
  border-radius: 12px;
  background: transparent;
  box-shadow: none;
  color: var(--primary-text);
}

.add:hover { background: var(--card) }

@media (min-width: 68rem) {
  .editor { grid-template-columns: minmax(0, 1fr) 23rem }
}
