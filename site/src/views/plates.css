.plate { margin-bottom: 2rem; }

h3 {
  display: flex;
  align-items: baseline;
  gap: 0.75rem;
  padding-bottom: 0.3rem;
  border-bottom: 3px solid var(--genus);
  font-size: 1.5rem;
}

small { font: 0.75rem var(--font-sans); color: var(--faint-ink); }

ul {
  display: grid;
  grid-template-columns: repeat(auto-fill, minmax(min(9rem, 29%), 1fr));
  gap: 0.25rem;
  margin: 0.5rem 0 0;
  padding: 0;
  list-style: none;
}

.specimen {
  position: relative;
  padding: 0.5rem 0.25rem 0.75rem;
  text-align: center;
}

.specimen i { display: block; font: italic 1rem/1.15 var(--font-heading); }
.specimen:hover, .specimen:focus-within { background: var(--bright-paper); box-shadow: 0 0 0 1px var(--rule); }
.specimen a { display: block; color: var(--ink); text-decoration: none; }

/* The link covers the whole card. */
.specimen a::after { content: ""; position: absolute; inset: 0; }

.origin {
  display: block;
  width: fit-content;
  margin: 0.2rem auto 0;
  padding: 0 0.4rem;
  background: var(--highlight);
  font-size: 0.7rem;
}
