.portrait { display: block; width: 100%; overflow: visible; }
path { fill: none; stroke: var(--callout, var(--faint-ink)); stroke-width: 0.6; }
circle { fill: white; stroke: var(--ink); stroke-width: 0.7; }

.facet {
  fill: var(--faint-ink);
  font-size: calc(var(--callout-text, 12px) * 0.64);
  letter-spacing: 0.08em;
  text-transform: uppercase;
}

.state { fill: var(--callout, var(--ink)); font: 700 var(--callout-text, 12px) var(--font-heading); }
