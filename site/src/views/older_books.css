.older-books { max-width: 44rem; margin: 0.75rem 0; padding: 0.6rem 0.9rem; font: 1.05rem/1.4 var(--font-heading); }
.caution { border-left: 3px solid var(--red-ink); background: var(--highlight); }
