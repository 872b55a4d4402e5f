header { margin: 1.75rem 0 1.25rem; }
i { font: italic 1rem var(--font-heading); }
.row-link i { font-weight: 700; }
.candidates { white-space: normal; }
