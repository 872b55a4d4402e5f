section { outline: none; }
i { font: italic 1rem var(--font-heading); }
small { display: block; color: var(--faint-ink); }
.specimen-number, .written, small { overflow-wrap: anywhere; }
.specimen-number { font-weight: 700; }
.written { font-family: var(--font-typewriter); }

.state { white-space: nowrap; }
.state-ready { color: #23704a; }
.state-caution { padding: 0 0.25rem; background: var(--highlight); }
.state-misfit, .state-unknown { color: var(--red-ink); }

.states { display: flex; flex-wrap: wrap; gap: 0.5rem; margin-bottom: 0.75rem; }
.states [aria-pressed=true] { background: var(--ink); color: var(--paper); }
