.late { color: var(--bad) }
.stats dd { font-size: clamp(1.25rem, 5.5vw, 1.9rem) }
