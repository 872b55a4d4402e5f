.scroller { --least-width: calc(var(--full-width) * 0.7); container-type: inline-size; overflow-x: auto; }
.chart { min-width: var(--least-width); }

/* The hint has no height unless the chart is wider than its box. */
.hint {
  height: clamp(0px, (var(--least-width) - 100cqw) * 99, 1.75rem);
  margin: 0;
  overflow: hidden;
  color: var(--red-ink);
  font-size: 0.8rem;
}

svg { display: block; width: 100%; }

.annotations { display: flex; align-items: flex-end; margin: 0; padding: 0; list-style: none; }
.annotations li { margin: 0; }
.annotations div { padding: 0 0.8rem 0.25rem 0.5rem; border-left: 1px solid #a99d86; }
.annotations b { font: 700 1.1rem/1 var(--font-heading); }
.annotations p { margin: 0.15rem 0 0; font-size: 0.8rem; line-height: 1.3; }
.deed { color: var(--red-ink); font-size: 0.68rem; font-weight: 700; letter-spacing: 0.06em; text-transform: uppercase; }

.leader { stroke: #a99d86; stroke-dasharray: 1 3; }
.cursor path { stroke: var(--red-ink); stroke-width: 2; }
.cursor text { fill: var(--red-ink); font-size: 13px; font-weight: 700; }

.glow-lit { --strength: 100%; }
.glow-faded { --strength: 30%; }
.glow-unlit { --strength: 0%; }

/* The delay makes a change of light run along the ribbons from left to right. */
.band, stop {
  --tint: color-mix(in srgb, var(--genus) var(--strength), #e6e2d9);
  transition: fill 0.3s, stroke 0.3s, stop-color 0.3s;
  transition-delay: calc(var(--x) * 0.4ms);
}

/* Where two ribbons cross, both show. */
.joints { isolation: isolate; }
.joint { mix-blend-mode: multiply; }

.band { fill: var(--tint); stroke: var(--tint); stroke-width: 0.8; }
stop { stop-color: var(--tint); }

.ribbon { fill: var(--faint-ink); text-decoration: none; }
.ribbon.glow-lit { fill: var(--ink); }
.ribbon:hover .band, .ribbon:focus-visible .band { stroke: var(--ink); }
.ribbon:not(.glow-lit) .today > :first-child { opacity: 0.4; }
.genus { font: italic 12px var(--font-heading); }
.epithet { font: italic 700 15px var(--font-heading); }
.today .epithet { font-size: 18px; }
.today .genus { translate: 0 -2px; }
.pin path { stroke: var(--ink); stroke-width: 1.5; stroke-linecap: round; }
.pin circle { fill: var(--red-ink); stroke: var(--paper); }

@media (prefers-reduced-motion: reduce) {
  .band, stop { transition: none; }
}
