.timeline {
  position: sticky;
  top: 0;
  z-index: 5;
  display: grid;
  grid-template: "year buttons track" "year buttons work" / 6.5rem auto minmax(0, 1fr);
  align-items: center;
  column-gap: 1rem;
  padding: 0.5rem 0 0.4rem;
  border-bottom: 1px solid var(--ink);
  background: var(--paper);
}

p { margin: 0; }
.year { grid-area: year; }
.year small { display: block; font-size: 0.75rem; color: var(--faint-ink); }
.year b { font: 700 2.5rem/1 var(--font-heading); font-variant-numeric: lining-nums tabular-nums; }
.buttons { grid-area: buttons; display: flex; }

.track { grid-area: track; position: relative; height: 2.6rem; }

/* The chart is inset by half of the thumb's width, so that the thumb lines up with its year. */
.track svg { position: absolute; inset: 0.25rem 7px 0; width: calc(100% - 14px); height: 2.2rem; }
rect { fill: #e9e2d1; }
.past { fill: #c9bc9f; }
.latest { fill: #d99a82; }

input {
  appearance: none;
  position: absolute;
  inset: 0;
  width: 100%;
  height: 100%;
  margin: 0;
  background: none;
  cursor: ew-resize;
}

input::-webkit-slider-runnable-track { height: 100%; background: none; }
input::-moz-range-track { background: none; }

input::-webkit-slider-thumb {
  appearance: none;
  width: 14px;
  height: 2.6rem;
  margin: 0;
  border: 2px solid var(--paper);
  border-radius: 7px;
  background: var(--red-ink);
  box-shadow: none;
}

input::-moz-range-thumb {
  width: 10px;
  height: 2.2rem;
  border: 2px solid var(--paper);
  border-radius: 7px;
  background: var(--red-ink);
  box-shadow: none;
}

.latest-work {
  grid-area: work;
  display: flex;
  justify-content: space-between;
  gap: 1rem;
  padding: 0.15rem 7px 0;
  font-size: 0.8rem;
  color: var(--faint-ink);
  white-space: nowrap;
}

.latest-work span:first-child { overflow: hidden; text-overflow: ellipsis; }
cite { font: italic 0.95rem var(--font-heading); color: var(--ink); }

@media (max-width: 48rem) {
  .timeline { grid-template: "year track track" "work work buttons" / auto minmax(0, 1fr) auto; column-gap: 0.5rem; }
  .year small, .total { display: none; }
  .year b { font-size: 1.9rem; }
  .latest-work { padding: 0; }
}
