fieldset {
  display: grid;
  grid-template-columns: 1fr 1fr;
  gap: 0 0.9rem;
  margin: 0 0 1rem;
  padding: 0;
  border: 0;
}

legend {
  width: 100%;
  margin-bottom: 0.25rem;
  padding: 0 0 0.2rem;
  border-bottom: 1px solid var(--rule);
  font-size: 0.72rem;
  font-weight: 700;
  letter-spacing: 0.08em;
  text-transform: uppercase;
}

label {
  display: flex;
  align-items: center;
  gap: 0.35rem;
  min-height: 1.5rem;
  font-size: 0.8rem;
  font-weight: 400;
  white-space: nowrap;
  cursor: pointer;
}

label:hover .choice { text-decoration: underline; }
label:has(:checked) { color: var(--red-ink); }
input { flex: none; width: 0.85rem; height: 0.85rem; margin: 0; }
.facet-genus .choice { font-style: italic; }
.count { margin-left: auto; color: var(--faint-ink); font-variant-numeric: tabular-nums; }
.unused:not(:has(:checked)) { opacity: 0.5; }
.chosen { background: var(--highlight); }
.opener { display: none; }

@media (max-width: 48rem) {
  .opener { display: flex; width: 100%; margin-bottom: 1rem; }
  aside:not(.open) fieldset { display: none; }
  label { min-height: 2.1rem; font-size: 0.9rem; }
}
