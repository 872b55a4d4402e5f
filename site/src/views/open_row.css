p { overflow-wrap: anywhere; }
.as-pasted { margin: 0.75rem 0 0; color: var(--faint-ink); font-size: 0.9rem; }
.as-pasted span:not(.badge) { color: var(--ink); font-family: var(--font-typewriter); }

.row-bar {
  position: sticky;
  bottom: 0;
  z-index: 4;
  display: flex;
  flex-wrap: wrap;
  align-items: center;
  gap: 0.25rem 1.25rem;
  padding: 0.6rem 0;
  border-top: 1px solid var(--ink);
  background: var(--paper);
}

.row-bar p { margin: 0 auto 0 0; }
small { color: var(--faint-ink); }
.unsaved { color: var(--red-ink); }
