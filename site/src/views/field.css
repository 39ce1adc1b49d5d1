.field { display: grid; gap: 0.3rem; min-width: 0 }
small { color: var(--muted-foreground) }
.mistake { color: var(--bad); font-weight: 600 }

.with-unit { position: relative }
.with-unit:has(span) input { padding-right: 2.6rem }
.with-unit span {
  position: absolute;
  top: 50%;
  right: 0.7rem;
  translate: 0 -50%;
  color: var(--muted-foreground);
  pointer-events: none;
}
