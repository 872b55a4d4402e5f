.specimen-label {
  position: relative;
  display: grid;
  grid-template-columns: minmax(0, 1fr) auto;
  align-items: end;
  gap: 0.6rem 1rem;
  padding: 1.3rem 1.25rem 1.1rem;
  outline: 1px solid var(--ink);
  outline-offset: -7px;
  background: var(--bright-paper);
  box-shadow: 0 1px 2px #4a3a1a44, 0 8px 18px -8px #4a3a1a66;
}

/* This is the head of the pin. */
.specimen-label::before {
  content: "";
  position: absolute;
  top: -1px;
  left: calc(50% - 8px);
  width: 16px;
  height: 16px;
  border-radius: 50%;
  background: radial-gradient(circle at 35% 30%, #f0a08c, var(--red-ink) 55%);
  box-shadow: 2px 3px 3px #0005;
}

.name { grid-column: 1 / -1; }
label { gap: 0; margin: 0; color: var(--faint-ink); font-size: 0.75rem; font-weight: 400; }
button { align-self: end; margin: 0; }

label :global(input) {
  width: 100%;
  padding: 0 0.2rem;
  border: 0;
  border-bottom: 1px dotted var(--ink);
  border-radius: 0;
  background: none;
  box-shadow: none;
  color: var(--ink);
  font: 1.1rem var(--font-typewriter);
}
