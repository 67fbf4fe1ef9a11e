.face {
  stroke-linecap: round;
  stroke-linejoin: round;
  pointer-events: none;
}

.glow { fill: url(#glow) }
.roundness { fill: url(#roundness) }
.crater { fill: #b4506e; opacity: 0.08 }
.cheek { fill: #f2848459 }

.eye { clip-path: url(#eye-opening) }
.white { fill: #fffaf4 }
.pupil { fill: var(--ink) }
.brow { fill: var(--ink); stroke: var(--ink); stroke-width: 8 }

.lid, .lashes, .mouth { fill: none; stroke: var(--ink); stroke-width: 8 }
.lashes { stroke-width: 5 }
.crease { fill: none; stroke: #a24e5a8c; stroke-width: 5 }
