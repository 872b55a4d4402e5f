.introduction {
  display: grid;
  grid-template-columns: minmax(0, 2fr) minmax(0, 3fr);
  gap: 1.25rem 3rem;
  margin: 1.75rem 0;
}

.row { margin-top: 1.25rem; }

@media (max-width: 48rem) {
  .introduction { grid-template-columns: minmax(0, 1fr); }
}
