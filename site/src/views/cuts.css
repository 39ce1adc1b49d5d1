ul { display: grid; gap: 0.9rem; margin: 0; padding: 0; list-style: none }
li, p { margin: 0 }
li { break-inside: avoid }

.cut { padding-left: 0.75rem; border-left: 4px solid var(--tone) }
.cause { display: flex; justify-content: space-between; gap: 1rem }
.reason { margin-top: 0.3rem; font-size: 0.85rem; line-height: 1.4 }
