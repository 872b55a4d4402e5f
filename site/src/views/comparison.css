.questions { display: flex; flex-wrap: wrap; align-items: center; gap: 0.75rem; padding: 0.75rem 1rem; background: #f1e9d4; }
label { flex: 0 1 9.5rem; gap: 0.15rem; margin: 0; font-size: 0.78rem; }
.progress { flex: 1 1 16rem; margin: 0 0 0 0.5rem; font: 1.1rem/1.3 var(--font-heading); }

.candidates {
  display: grid;
  grid: repeat(4, auto) / auto-flow minmax(14.5rem, 1fr);
  margin: 1rem 0 2.5rem;
  padding: 0;
  overflow-x: auto;
  list-style: none;
}

.candidate {
  --callout: var(--red-ink);
  --callout-text: 16px;
  --map-text: 15px;
  display: grid;
  grid-row: span 4;
  grid-template-rows: subgrid;
  margin: 0;
  padding: 0.9rem 1rem;
}

.candidate + .candidate { border-left: 1px solid var(--rule); }
.answer { background: var(--bright-paper); box-shadow: inset 0 0 0 2px #23704a; }
.kicker { margin-bottom: 0.15rem; color: var(--faint-ink); }
.answer .kicker { color: #23704a; }
.ruled-out .kicker { color: var(--red-ink); }
.ruled-out h3 { text-decoration: line-through 1px; }
.ruled-out > div { opacity: 0.3; }
.ruled-out dl { opacity: 0.7; }

h3 { font-size: 1.35rem; line-height: 1.15; }
h3 a { color: inherit; text-decoration: none; }
h3 a:hover { text-decoration: underline; }
small, dt { color: var(--faint-ink); }

.picture, .range { justify-self: center; width: 100%; transition: opacity 0.3s; }
.picture { max-width: 24rem; margin: 0.75rem 0 0.25rem; }
.other-looks { margin: 0.25rem 0 0; color: var(--faint-ink); font-size: 0.85rem; text-align: center; }
.range { max-width: 17rem; margin-top: 0.75rem; }

dl { display: grid; grid-template-columns: 4.75rem 1fr; align-content: start; gap: 0; margin: 0; font-size: 0.85rem; }
dt, dd { margin: 0; padding: 0.3rem 0; border-top: 1px solid var(--rule); font-weight: 400; }

/* A range often takes two lines, and the rows below it should still line up across the candidates. */
.candidates:not(.sole) dd:first-of-type { min-height: calc(2lh + 0.7rem); }
mark { padding: 0 0.15rem; background: var(--highlight); color: inherit; white-space: nowrap; }

@media (min-width: 48rem) {
  .sole { display: block; }
  .sole .candidate { grid-template: "name picture range" auto "traits picture range" 1fr / 1fr 1.3fr 1fr; gap: 0.75rem 2rem; }
  .sole .picture { --callout-text: 13px; grid-area: picture; }
  .sole .range { grid-area: range; align-self: center; }
}
