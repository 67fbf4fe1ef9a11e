.glass {
  fill: oklch(68% 0.14 var(--hue));
  stroke: oklch(38% 0.1 var(--hue));
  stroke-width: 2.5;
}

.shine { fill: #fff; opacity: 0.65 }

.bead { outline: none }
.halo { fill: #fff9; opacity: 0; transition: opacity 0.15s }
.touched .halo { opacity: 1 }
.bead:focus-visible .halo { opacity: 1; stroke: var(--ink); stroke-width: 3 }

.label {
  fill: var(--ink);
  stroke: #fff1e2e0;
  stroke-width: 6;
  stroke-linejoin: round;
  paint-order: stroke;
  font: italic 27px var(--font-heading);
  text-anchor: middle;
  dominant-baseline: central;
  pointer-events: none;
  transition: translate 0.25s;
}

@media (min-width: 900px) {
  .label { font-size: 22px; stroke-width: 5 }
}
