h2 { color: var(--faint-ink); font: 0.8rem var(--font-sans); letter-spacing: 0; }

ul {
  display: grid;
  grid: auto / auto-flow minmax(12rem, 1fr);
  gap: 0.5rem;
  margin: 0;
  padding: 0.4rem 0;
  overflow-x: auto;
  list-style: none;
}

li { margin: 0; }

.sample {
  display: grid;
  grid-template-columns: 3.75rem 1fr;
  align-items: center;
  gap: 0.25rem;
  height: 100%;
  padding: 0.4rem 0.4rem 0.4rem 0.2rem;
  border: 1px solid var(--rule);
  background: var(--bright-paper);
  color: var(--ink);
  text-decoration: none;
}

.sample:hover { border-color: var(--red-ink); }
b { display: block; font: 700 0.95rem/1.1 var(--font-heading); }
small { display: block; margin-top: 0.25rem; color: var(--faint-ink); font: 0.7rem/1.15 var(--font-typewriter); letter-spacing: -0.04em; }
