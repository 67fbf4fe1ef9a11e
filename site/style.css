@import "stet/look";

@palette { color: #8b7fd6 }

:root {
  --font-heading: "Iowan Old Style", "Palatino Linotype", Palatino, Georgia, "Liberation Serif", serif;
  --font-size: 16px;
  --radius: 12px;

  --night: #171433;
  --moonlight: #fae6b4;
  --mist: #c3bce0;
  --ink: #4a2a45;
}

html, body {
  background: var(--night);
  color: #f4efff;
}

/* A field that's being typed in, and its note, stay clear of the form's buttons. */
html:has(input:focus) { scroll-padding-bottom: 9.5rem }

h2 { font-family: var(--font-heading) }

button {
  min-height: 2.9rem;
  padding-inline: 1.25rem;
  border: 1px solid #ffffff47;
  border-radius: 2rem;
  background: #ffffff12;
  box-shadow: none;
  color: inherit;
  font-size: 1rem;
}

button:hover { background: #ffffff26 }
button.primary { border-color: transparent; background: var(--moonlight); color: #2e1c3a; font-weight: 600 }
button.primary:hover { background: #fff4d6 }
button.ghost { padding-inline: 0.7rem; border: 0; background: none; color: var(--mist); font-size: 0.9rem }
button.ghost:hover { color: #fff }

/* At the bottom of an upright phone, a toast would cover the buttons. */
@media (orientation: portrait) {
  .toasts { --toasts-inset: 0.5rem 1rem auto auto }
}

/* With no title above the web, it has to be slim to miss the top beads. */
@media (orientation: portrait) and (max-height: 630px) {
  .toasts { --toasts-inset: -0.35rem 1rem auto auto }
  .toast { padding-block: 0.1rem }
  .toast button { min-height: 2.1rem }
}

@media (prefers-reduced-motion: reduce) {
  * {
    animation: none !important;
    transition: none !important;
  }
}
