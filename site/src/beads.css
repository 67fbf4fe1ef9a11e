.glass {
  fill: oklch(68% 0.14 var(--hue));
  stroke: oklch(38% 0.1 var(--hue));
  stroke-width: 2.5;
}

.shine { fill: #fff; opacity: 0.65 }
