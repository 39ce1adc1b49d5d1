form { display: grid; align-items: start; gap: 0.85rem 1rem; grid-template-columns: minmax(0, 1fr); max-width: none }
form :global(input) { width: 100%; min-width: 0 }
.notes { overflow-wrap: anywhere }

@media (min-width: 48rem) {
  form { grid-template-columns: repeat(3, minmax(0, 1fr)) auto }
  form > button { margin-top: 1.6rem }
}
