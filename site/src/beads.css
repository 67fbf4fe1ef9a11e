.glass {
  fill: oklch(68% 0.14 var(--hue));
  stroke: oklch(38% 0.1 var(--hue));
  stroke-width: 2.5;
}

.shine { fill: #fff; opacity: 0.65 }

.bead { outline: none }
.halo { fill: #fff9; opacity: 0; transition: opacity 0.15s }
.touched .halo { opacity: 1 }

/* A ring would be mistaken for one of the first hint's circles. */
.arrows { display: none; fill: var(--ink); stroke: #fff; stroke-width: 3; paint-order: stroke }
.keyed:focus-visible .arrows { display: inline }

.label {
  --size: 27px;
  fill: var(--ink);
  stroke: #fff1e2e0;
  stroke-width: 6;
  stroke-linejoin: round;
  paint-order: stroke;
  /* A whole label of emoji, which take two columns each, would be wider than the stage. */
  font: italic min(var(--size), 1200px / var(--columns)) var(--font-heading);
  text-anchor: middle;
  dominant-baseline: central;
  pointer-events: none;
  transition: translate 0.25s;

  /* labels.stet only guesses a label's width. Here 50% is half of the real one, in any font, and
     the 10px is for its slant and its outline. */
  --reach: calc(50% + 10px);
  transform-box: fill-box;
  translate: clamp(var(--reach) - var(--bead-x), var(--across), 800px - var(--reach) - var(--bead-x)) var(--down);
}

@media (min-width: 900px) {
  .label { --size: 22px; stroke-width: 5 }
}
