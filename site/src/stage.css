#stage {
  display: block;
  width: 100%;
  overflow: visible;
  touch-action: none;
  user-select: none;
  -webkit-user-select: none;
  -webkit-tap-highlight-color: transparent;
}

/* Nothing that scrolls the page can move a pinned picture. Its place is kept for it meanwhile. */
.pinned { height: var(--pinned-height) }
.pinned #stage { position: fixed; left: var(--pinned-x); top: var(--pinned-y); width: var(--pinned-width) }

.snipping { cursor: url(/scissors.svg) 16 16, crosshair }
.over-bead { cursor: grab }
.holding { cursor: grabbing }

.marks { pointer-events: none }
.mark circle { fill: #fff3c9; stroke: #c7283f }
.mark .inside circle { stroke: none }
.mark text { fill: #8e1428; font-size: 13px; font-weight: 700; text-anchor: middle }

#stage.asleep { touch-action: auto }

/* Four seconds in and six out is a pace that's restful to follow. */
.asleep .moon { transform-origin: 400px 800px; animation: breathe 10s 5s ease-in-out infinite }

@keyframes breathe {
  40% { scale: 1.025 1.015 }
}
