.entries { columns: 18rem; gap: 2rem; margin: 0; padding: 0; list-style: none; }
li { margin: 0; padding: 0.4rem 0; border-top: 1px solid var(--rule); break-inside: avoid; overflow-wrap: anywhere; }
b { display: block; font: 700 1.05rem var(--font-heading); }
strong { color: var(--red-ink); }
