.brow-line {
  fill: none;
  stroke: #e3bf8e;
  stroke-width: 5;
  stroke-linecap: round;
  stroke-linejoin: round;
  animation: warm 3s 1.2s backwards;
}

circle { fill: oklch(68% 0.14 var(--hue)) }

.star { fill: oklch(88% 0.09 var(--hue)); animation: twinkle 3s calc(var(--hue) * -20ms) ease-in-out infinite alternate }

.snores text { fill: #8d74b5; font: italic 34px var(--font-heading); animation: snore 6s ease-in-out infinite }
.snores text:nth-child(2) { font-size: 46px; animation-delay: -5.4s }
.snores text:nth-child(3) { font-size: 60px; animation-delay: -4.8s }

@keyframes warm {
  from { stroke: #5b7fb8; stroke-width: 3.5 }
}

@keyframes twinkle {
  to { scale: 0.65; opacity: 0.7 }
}

@keyframes snore {
  0% { opacity: 0; translate: -4px 8px }
  45% { opacity: 1 }
  100% { opacity: 0; translate: 6px -14px }
}
