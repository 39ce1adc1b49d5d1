header > div { flex: 1 }

.tile {
  display: grid;
  width: 2.6rem;
  height: 2.6rem;
  place-items: center;
  border-radius: 10px;
  background: var(--navy);
  color: var(--signal);
  font-size: 1.3rem;
}

.part {
  display: grid;
  gap: 0.85rem;
  grid-template-columns: minmax(0, 1fr);
  padding-top: 1rem;
  border-top: 1px solid var(--border);
}
