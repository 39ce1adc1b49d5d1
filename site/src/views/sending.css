.sending { display: flex; flex-wrap: wrap; align-items: center; gap: 0.75rem 1.5rem; padding-block: 1rem }
.sending p { flex: 1 1 16rem }

.actions { display: flex; flex-wrap: wrap; gap: 0.5rem; margin-left: auto }

.stats { gap: 0.75rem; grid-template-columns: repeat(3, minmax(0, 1fr)) }
.stats dd { font-size: clamp(1rem, 4.5vw, 1.5rem) }
