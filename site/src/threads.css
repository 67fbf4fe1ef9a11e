.thread {
  fill: none;
  stroke: #5b7fb8;
  stroke-width: 3.5;
  stroke-linecap: round;
  transition: stroke 0.4s, stroke-width 0.15s, opacity 0.3s;
}

.thread.crossed { stroke: #8e2f52 }
.thread.tugged { stroke-width: 6 }
