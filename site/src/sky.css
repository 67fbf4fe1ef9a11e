.sky {
  position: absolute;
  inset: 0;
  background: linear-gradient(#0d1233, #1b2456 60%, #32397a);
}

.sky svg, .storm {
  position: absolute;
  inset: 0;
  width: 100%;
  height: 100%;
}

.sky circle { fill: #fff6dd; opacity: 0.55 }

.storm { background: linear-gradient(#170f2bd0, #2f1740e8 55%, #552648) }

.pillow { fill: #d9d3f2 }
.pillow .behind { fill: #a79fd6 }

/* A star behind the words would read as punctuation. */
.sky svg { mask: linear-gradient(#000 45%, #0002 58%) }

@media (orientation: landscape) and (min-width: 600px) {
  .sky svg { mask: radial-gradient(30% 48% at 22% 48%, #0001 70%, #000) }
}

@media (orientation: portrait) and (max-height: 780px) {
  .pillow { transform-origin: 400px 760px; scale: 1 0.48 }
}
