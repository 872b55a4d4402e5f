header {
  display: flex;
  flex-wrap: wrap;
  align-items: baseline;
  justify-content: space-between;
  gap: 0.25rem 2rem;
  padding: 1rem 0 0.6rem;
  border-bottom: 4px double var(--ink);
}

a { color: var(--ink); text-decoration: none; }
.title { font: 700 clamp(1.4rem, 4vw, 1.8rem) var(--font-heading); letter-spacing: -0.01em; }
nav { display: flex; flex-wrap: wrap; gap: 0 clamp(0.75rem, 3.5vw, 1.5rem); font-size: 0.9rem; }
nav a { padding: 0.25rem 0; }
nav a:hover, [aria-current] { color: var(--red-ink); box-shadow: 0 2px var(--red-ink); }
