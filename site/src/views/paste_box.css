form { display: grid; grid-template-columns: minmax(0, 1fr); gap: 0.5rem; max-width: none; }
form > * { margin: 0; }
textarea { min-height: 5.5rem; max-height: 12rem; background: var(--bright-paper); font-family: var(--font-typewriter); }
small { color: var(--faint-ink); }

.refusals {
  max-height: 14rem;
  padding: 0.5rem 1rem;
  overflow-y: auto;
  border-left: 3px solid var(--red-ink);
  background: #f3ead3;
  font-size: 0.9rem;
  list-style: none;
}

code { padding: 0; background: none; font-family: var(--font-typewriter); white-space: pre-wrap; overflow-wrap: anywhere; }
.refusals span { color: var(--red-ink); }
