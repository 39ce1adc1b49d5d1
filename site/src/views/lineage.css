.lineage { display: grid; gap: 0.3rem }

.head, .candidate {
  display: grid;
  align-items: center;
  gap: 0.3rem 0.75rem;
  grid-template-columns: 1.1rem 15rem minmax(0, 1fr) 4.75rem;
  padding: 0 0.75rem;
  border: 1px solid transparent;
}

.head .eyebrow { grid-column: span 2; margin-left: -0.8rem }
.axis { position: relative; height: 1.4rem }

.this-car {
  position: absolute;
  padding: 0.1rem 0.5rem;
  translate: -50%;
  border-radius: 1rem;
  background: var(--foreground);
  color: var(--card);
  font-size: 0.75rem;
  font-weight: 600;
  white-space: nowrap;
}

.candidate {
  --tone: var(--bad);
  padding-block: 0.4rem;
  border-color: var(--border);
  border-radius: var(--radius);
  font-weight: 400;
  cursor: pointer;
}

.candidate.fits { --tone: var(--good) }
.candidate:hover { border-color: var(--input) }
.candidate:has(:checked) { border-color: var(--tone); background: color-mix(in srgb, var(--tone) 7%, transparent) }
.candidate input { margin: 0 }

.name small { display: block; color: var(--muted-foreground) }
.follows .code::before { content: "↳ "; color: var(--muted-foreground) }
.role { margin-left: 0.5rem; color: var(--muted-foreground); font-size: 0.8rem }
.verdict { color: var(--tone); font-size: 0.85rem; font-weight: 700; text-align: right; white-space: nowrap }

.track { position: relative; height: 2.2rem; font-size: 0.72rem; white-space: nowrap }
.track::before, .span::before { content: ""; position: absolute; inset: auto 0 0.35rem; height: 0.55rem; border-radius: 1rem }
.track::before { background: var(--desk) }
.span { position: absolute; inset-block: 0; display: flex; justify-content: center }
.span::before { background: var(--tone) }
.span span, .unlisted { color: var(--muted-foreground) }
.unlisted { display: block; text-align: center }

.needle {
  position: absolute;
  bottom: 0.05rem;
  width: 3px;
  height: 1.15rem;
  translate: -50%;
  border-radius: 2px;
  background: var(--foreground);
  box-shadow: 0 0 0 1.5px var(--card);
}

.advice { color: var(--shared); font-size: 0.875rem }

@media (max-width: 48rem) {
  .head, .candidate { grid-template-columns: 1.1rem minmax(0, 1fr) auto }
  .head .eyebrow, .axis, .track { grid-column: 1 / -1 }
  .track { order: 1 }
}
