@import "stet/look";

@palette { color: #1b5fa8; gray: cool }

:root {
  --radius: 8px;
  --background: var(--card);
  --navy: light-dark(#14263d, #1a2f4a);
  --signal: #ffc933;
  --desk: light-dark(#eef1f5, #0d1219);
  --good: light-dark(#17794a, #5cc794);
  --bad: light-dark(#bd2f2f, #ff8f87);
  --shared: light-dark(#a85f00, #f0b04e);
  --font-code: ui-monospace, "SF Mono", Menlo, Consolas, "Liberation Mono", monospace;
}

html, body { background: var(--desk) }

/* Allowed time and each kind of cut have the same color wherever they show. */
.allowed { --tone: #4fc08d }
.over_standard { --tone: #9d8cf0 }
.shared { --tone: #f0a12e }
.refused { --tone: #ee6a62 }

.panel {
  display: grid;
  gap: 1rem;
  grid-template-columns: minmax(0, 1fr);
  padding: 1.25rem 1.5rem 1.5rem;
  border: 1px solid var(--border);
  border-radius: 12px;
  background: var(--card);
}

.panel > header { display: flex; flex-wrap: wrap; align-items: center; gap: 0.5rem 0.75rem }
.panel h2 { margin: 0; font-size: 1.15rem }
.panel h3, .eyebrow {
  margin: 0;
  color: var(--muted-foreground);
  font-size: 0.75rem;
  font-weight: 700;
  letter-spacing: 0.07em;
  text-transform: uppercase;
}
.panel p { margin: 0 }

.fields {
  display: grid;
  align-items: start;
  gap: 0.85rem 1rem;
  grid-template-columns: repeat(2, minmax(0, 1fr));
}

.fields :is(input, select) { width: 100%; min-width: 0 }
dialog h2 { overflow-wrap: anywhere }
.code { font-family: var(--font-code); font-weight: 600; white-space: nowrap }

@media (max-width: 40rem) {
  .panel { padding: 1rem }
  .fields { grid-template-columns: repeat(auto-fit, minmax(9rem, 1fr)) }
}

@media print {
  html, body { background: none }
}

/* This much of the window's top is covered by the warning of unsaved changes. */
html { --covered: 0rem }
html:has(.unsaved) { --covered: 3rem }
@media (max-width: 68rem) { html:has(.unsaved) { --covered: 6rem } }

/* A field that takes the focus is scrolled clear of that, and of the running total. */
html { scroll-padding-block: calc(1rem + var(--covered)) 4.5rem }
@media (max-width: 68rem) { .toasts { --toasts-inset: auto 1rem 4rem auto } }
