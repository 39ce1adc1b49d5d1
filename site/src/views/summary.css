aside {
  display: flex;
  flex-direction: column;
  overflow: hidden;
  border: 1px solid var(--border);
  border-radius: 12px;
  background: var(--card);
}

p, ul, dl, dd { margin: 0; padding: 0 }

.top { padding: 1.25rem; background: var(--navy); color: white }
.top .eyebrow, .asked, dt { color: #b5c3d6 }
.paid { color: var(--signal); font-size: 2.6rem; font-weight: 700; letter-spacing: -0.02em; line-height: 1.15 }

dl { display: flex; justify-content: space-between; gap: 0.75rem }
dl > div { display: block }
dt { font-size: 0.78rem; font-weight: 400 }
dd { font-weight: 700; white-space: nowrap }

.bar { display: flex; gap: 2px; height: 0.6rem; margin: 0.9rem 0; overflow: hidden; border-radius: 1rem; background: #ffffff1f }
.bar span { background: var(--tone); transition: flex-grow 0.25s }

.rest { display: grid; gap: 0.75rem; padding: 1.1rem 1.25rem; overflow-y: auto }
ul { display: grid; gap: 0.9rem; list-style: none }
li { margin: 0 }
.to-do { margin-bottom: 0.4rem }
.to-do li { display: flex; flex-wrap: wrap; gap: 0.3rem }
.to-do strong { width: 100% }

footer { display: grid; padding: 0 1.25rem 1.25rem }

@media (min-width: 68rem) {
  aside { position: sticky; top: calc(1.25rem + var(--covered)); max-height: calc(100dvh - 2.5rem - var(--covered)) }
}
