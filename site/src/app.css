.masthead {
  display: flex;
  flex-wrap: wrap;
  align-items: center;
  gap: 0.5rem 2rem;
  padding: 0.7rem max(1.25rem, 50% - 40rem);
  border-bottom: 3px solid var(--signal);
  background: var(--navy);
  color: white;
}

.maker { display: flex; align-items: center; gap: 0.7rem }
.maker h1 { margin: 0; font-size: 1.15rem; line-height: 1.2 }
.maker p { margin: 0; color: #b5c3d6; font-size: 0.8rem }

main { max-width: 82.5rem; margin: 0 auto; padding: 1.25rem 1.25rem 4rem }

.screens { gap: 0.25rem; border: 0; box-shadow: none }
.screens :global([role=tab]) {
  min-height: 2.25rem;
  margin: 0;
  padding: 0 0.8rem;
  border: 0;
  border-radius: var(--radius);
  box-shadow: none;
  color: #b5c3d6;
}
.screens :global([role=tab]:hover) { color: white }
.screens :global([role=tab][aria-selected=true]) { background: #ffffff22; color: white }
.masthead :global(:focus-visible) { outline-color: var(--signal) }

.commands { display: flex; flex-wrap: wrap; justify-content: end; gap: 0.5rem; margin-left: auto }
.garage, .examples { border-color: #ffffff44; background: transparent; color: white }
.new { border-color: transparent; background: var(--signal); color: var(--navy); font-weight: 700 }
main > .alert { margin-bottom: 1rem }

/* It stays in sight however far down the form someone is typing. */
.unsaved { position: sticky; top: 0; z-index: 10; margin: 0; padding-inline: max(1.25rem, 50% - 40rem); border-radius: 0 }

@media (max-width: 64rem) {
  .masthead { gap: 0.5rem; padding-inline: 0.75rem }
  .screens { order: 1; width: 100% }
  .screens :global([role=tab]) { flex: 1; justify-content: center; padding: 0 0.4rem }
  main { padding: 1rem 0.6rem 4.5rem }
}

@media (max-width: 30rem) {
  .maker img, .maker p { display: none }
  .commands { gap: 0 }
}

@media print {
  .masthead, .unsaved { display: none }
  main { padding: 0 }
}
