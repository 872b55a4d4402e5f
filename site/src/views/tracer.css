.kicker { overflow-wrap: anywhere; }
.filing { display: block; margin-top: 0.25rem; color: var(--ink); }

.guesses {
  display: flex;
  flex-wrap: wrap;
  gap: 0.25rem 1.25rem;
  margin: 0.5rem 0 0;
  padding: 0;
  font: 1.15rem var(--font-heading);
  list-style: none;
}
