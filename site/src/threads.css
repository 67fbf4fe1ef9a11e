.thread {
  fill: none;
  stroke: #5b7fb8;
  stroke-width: 3.5;
  stroke-linecap: round;
  transition: stroke 0.4s, stroke-width 0.15s, opacity 0.3s;
}

.thread.crossed { stroke: #8e2f52 }
.thread.tugged { stroke-width: 6 }

.aim {
  fill: none;
  stroke: #fff;
  stroke-width: 16;
  stroke-opacity: 0;
  outline: none;
  pointer-events: none;
}

.aim.aimed, .aim:focus-visible { stroke-opacity: 0.9 }
.aim.aimed + .thread, .aim:focus-visible + .thread { stroke-width: 5; stroke-dasharray: 9 10; opacity: 1 }

.loose-end {
  fill: none;
  stroke: #8e2f5299;
  stroke-width: 3;
  stroke-linecap: round;
  animation: recoil 0.9s cubic-bezier(0.2, 0.9, 0.3, 1);
}

@keyframes recoil {
  from { scale: var(--stretch) 0.3 }
}

.thread.outside-knot { opacity: 0.2 }
