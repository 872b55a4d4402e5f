.map { display: block; width: 100%; overflow: visible; }
.shallows { fill: none; stroke: #dde8e4; stroke-width: 13; stroke-linejoin: round; }
.land { fill: #ebe3cf; stroke: #b5a98e; stroke-width: 0.8; stroke-linejoin: round; transition: fill 0.3s; }
.land.inhabited { fill: #a8432d; stroke: #f6e3d5; }
text { fill: var(--faint-ink); font-size: var(--map-text, 12px); text-anchor: middle; }

text.inhabited {
  fill: white;
  stroke: #a8432d;
  stroke-width: 4;
  stroke-linejoin: round;
  paint-order: stroke;
  font-weight: 700;
}
