.tools, .beside, .paper { max-width: 54rem; margin-inline: auto }
.tools { display: flex; flex-wrap: wrap; gap: 0.5rem; margin-bottom: 1rem }
.beside { margin-bottom: 1rem }

.paper {
  display: grid;
  gap: 1.75rem;
  grid-template-columns: minmax(0, 1fr);
  padding: clamp(1rem, 5vw, 3.25rem);
  border-radius: 4px;
  background: var(--card);
  box-shadow: 0 1px 3px #0002, 0 12px 32px #0001;
  overflow-wrap: anywhere;
}

h2, h3, h4, p, dl, dd { margin: 0 }
h2, .amount { font-size: 1.9rem; font-weight: 700; line-height: 1.25 }
h3 { font-size: 1.05rem; break-after: avoid }
h4 { font-size: inherit }

header {
  display: flex;
  flex-wrap: wrap;
  justify-content: space-between;
  gap: 1rem;
  padding-bottom: 1.25rem;
  border-bottom: 3px solid var(--foreground);
}

.stamp { margin: 0.6rem 0 0; padding: 0; list-style: none }
.stamp li { margin: 0 }

dl { display: grid; gap: 0.75rem 1.25rem; grid-template-columns: repeat(2, minmax(0, 1fr)) }
dl > div { display: block }
.garage { grid-column: span 2 }
dt { color: var(--muted-foreground); font-size: 0.8rem; font-weight: 400 }
dd { font-weight: 600 }

section { display: grid; gap: 0.7rem; grid-template-columns: minmax(0, 1fr); break-inside: avoid }
.total { font-weight: 700 }

footer { display: flex; gap: 2rem; margin-top: 2.5rem; break-inside: avoid }
footer span { flex: 1; padding-top: 0.3rem; border-top: 1px solid var(--input); color: var(--muted-foreground); font-size: 0.8rem }

@media (min-width: 40rem) {
  .due { text-align: right }
  dl { grid-template-columns: 1fr 1.6fr 1.1fr 1fr }
  .amounts :global(td) { height: auto; padding-block: 0.35rem }
}

@media screen and (max-width: 39.99rem) {
  .amounts :global(td:has(.blank)) { display: none }
}

@media print {
  .tools, .beside { display: none }
  .paper { max-width: none; padding: 0; box-shadow: none }
}
