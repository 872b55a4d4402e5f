.catalog {
  display: grid;
  grid-template-columns: 18.5rem minmax(0, 1fr);
  gap: 2.5rem;
  margin-top: 1rem;
  padding-top: 1rem;
  border-top: 2px solid var(--ink);
}

header { display: flex; flex-wrap: wrap; align-items: center; gap: 0.5rem; margin-bottom: 1rem; outline: none; }
h2 { margin-right: 0.5rem; font-size: 1.35rem; }

@media (max-width: 48rem) {
  .catalog { display: block; }
}
