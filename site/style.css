@import "stet/look";

@palette { color: #8b7fd6 }

:root {
  --font-heading: "Iowan Old Style", "Palatino Linotype", Palatino, Georgia, "Liberation Serif", serif;
  --font-size: 16px;
  --radius: 12px;

  --night: #171433;
  --moonlight: #fae6b4;
  --mist: #c3bce0;
  --ink: #4a2a45;
}

html, body {
  background: var(--night);
  color: #f4efff;
}

@media (prefers-reduced-motion: reduce) {
  * {
    animation: none !important;
    transition: none !important;
  }
}
