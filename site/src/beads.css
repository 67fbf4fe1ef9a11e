.glass {
  fill: oklch(68% 0.14 var(--hue));
  stroke: oklch(38% 0.1 var(--hue));
  stroke-width: 2.5;
}

.shine { fill: #fff; opacity: 0.65 }

.bead { outline: none }
.halo { fill: #fff9; opacity: 0; transition: opacity 0.15s }
.touched .halo { opacity: 1 }
.bead:focus-visible .halo { opacity: 1; stroke: var(--ink); stroke-width: 3 }
