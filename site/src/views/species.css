.profile { display: grid; grid-template-columns: 1fr 1.3fr 0.95fr; gap: 2rem; margin-top: 1.75rem; }
.citation { margin: 0.35rem 0 0; color: var(--faint-ink); }
figure { margin: 0; padding-left: 2rem; border-left: 1px solid var(--rule); }
figcaption { margin: 0 0 0.75rem; color: var(--ink); font-size: 0.9rem; font-weight: 700; }

.biography { margin: 1.1rem 0 0; padding: 0; font: 1rem/1.25 var(--font-heading); list-style: none; }
.biography li { display: grid; grid-template-columns: 2.75rem 1fr; margin: 0; padding: 0.3rem; border-top: 1px solid var(--rule); }
.current { background: var(--highlight); }

.beside-form { align-items: start; margin: 0.25rem 0 1.25rem; }

/* The room is kept when it's empty, so that the page holds still while the slider moves. */
.forms { display: flex; align-items: center; min-height: 5.5rem; }
.forms p { flex: 1 0 5rem; margin: 0; color: var(--faint-ink); font-size: 0.8rem; line-height: 1.25; }
.forms a { flex: 0 1 4.75rem; }
.forms a:hover { background: var(--bright-paper); box-shadow: 0 0 0 1px var(--rule); }

@media (max-width: 64rem) {
  .profile { grid-template-columns: 1.3fr 1fr; }
  .profile header { grid-column: 1 / -1; }
  figure { padding: 0; border: 0; }
}

@media (max-width: 40rem) {
  .profile { grid-template-columns: minmax(0, 1fr); gap: 1.25rem; }
  .forms { min-height: 0; }
}
