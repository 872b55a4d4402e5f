.older-books { max-width: 44rem; margin: 0.75rem 0; border-left: 3px solid var(--rule); }
.caution { border-color: var(--red-ink); background: var(--highlight); }
