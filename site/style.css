@import "stet/look";

@palette { color: #9c2f1f; gray: warm; buttons: ink }

:root {
  --font-heading: "Iowan Old Style", "Palatino Linotype", Palatino, Georgia, "Liberation Serif", serif;
  --font-sans: "Franklin Gothic Book", "Helvetica Neue", Arial, "Liberation Sans", sans-serif;
  --font-typewriter: "American Typewriter", "Courier New", "Liberation Mono", monospace;
  --radius: 3px;
  --paper: #faf6ec;
  --background: var(--paper);
  --bright-paper: #fffdf7;
  --ink: #221d18;
  --faint-ink: #675e52;
  --rule: #d9d0bd;
  --red-ink: #9c2f1f;
  --highlight: #fbe7a1;
}

h1, h2, h3 { margin: 0; font-family: var(--font-heading); }

.sheet {
  max-width: 82rem;
  margin: 0 auto;
  padding: 0 clamp(1rem, 3vw, 2.5rem) 3rem;
  color: var(--ink);
}

/* The timeline and an open row's bar stay in view, and mustn't cover what has the focus. */
html { scroll-padding-top: 6.5rem; }
html:has(.row-bar) { scroll-padding-bottom: 6rem; }

main { outline: none; }
h1 { font-size: clamp(2rem, 4.4vw, 3.1rem); line-height: 1.05; letter-spacing: -0.015em; }
.standfirst { margin: 1rem 0 0; font: 1.15rem/1.45 var(--font-heading); }

.kicker {
  margin: 0 0 0.5rem;
  color: var(--red-ink);
  font-size: 0.75rem;
  font-weight: 700;
  letter-spacing: 0.08em;
  text-transform: uppercase;
}

.beside-form {
  display: grid;
  grid-template-columns: minmax(0, 1fr) 23rem;
  align-items: center;
  gap: 1.25rem 3rem;
  margin: 1.5rem 0;
}

@media (max-width: 48rem) {
  .beside-form { grid-template-columns: minmax(0, 1fr); }
}

.graphic { margin-top: 1.75rem; padding-top: 0.75rem; border-top: 2px solid var(--ink); }
.graphic h2 { font-size: 1.6rem; }
.legend { max-width: 44rem; margin: 0.2rem 0 1.25rem; color: var(--faint-ink); font-size: 0.9rem; }
.notice { margin: 0 0 1rem; padding: 0.75rem 1rem; background: #f3ead3; font: 1.05rem/1.4 var(--font-heading); }

@media print {
  :root:has(.slips) { --paper: white; }
  .sheet:has(.slips) { padding: 0; }
  .sheet:has(.slips) > :not(main) { display: none; }
}

/* Two genera that exchange species have colors that are easy to tell apart. */
.genus-aurelissa { --genus: #7fc4a6; }
.genus-chrysalba { --genus: #f0c655; }
.genus-cornavia { --genus: #9fb4dc; }
.genus-taurella { --genus: #eba273; }
.genus-noctivella { --genus: #8fbcd8; }
.genus-filivora { --genus: #dba3cd; }
.genus-guttella { --genus: #f09d8c; }
.genus-ocellina { --genus: #7fc8cf; }
.genus-nasuvia { --genus: #b9c872; }
.genus-cryptavia { --genus: #b9a5e0; }
.genus-forfexia { --genus: #d4ad84; }
.genus-serravia { --genus: #92cb8b; }
.genus-limnaria { --genus: #97c5c0; }
.genus-vesperina { --genus: #f2b065; }
