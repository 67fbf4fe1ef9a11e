/* The moon's glow spills past the window's edges. */
.night { position: relative; overflow: clip }

main {
  position: relative;
  display: grid;
  grid-template: "title" auto "picture" auto "panel" 1fr / minmax(0, 1fr);
  justify-items: center;
  gap: 0.75rem;
  box-sizing: border-box;
  min-height: 100dvh;
  padding: 1rem 0 1.5rem;
}

/* If shorter words made the page shorter, it would scroll along behind the pinned picture. */
main.pinned { min-height: var(--pinned-height) }

h1 {
  grid-area: title;
  margin: 0;
  color: var(--moonlight);
  font-size: 1.9rem;
  font-weight: 400;
  line-height: 1.05;
}

.picture { grid-area: picture; width: min(100%, 62svh) }
.panel { grid-area: panel; width: min(100% - 2.5rem, 28rem) }

@media (orientation: landscape) and (min-width: 600px) {
  main {
    --side: clamp(20rem, 31vw, 26rem);
    grid-template: "title picture" 20svh "panel picture" 1fr / var(--side) minmax(0, 89svh);
    justify-content: center;
    justify-items: stretch;
    gap: 1.25rem 4vw;
    padding: 2svh 2vw;
  }

  h1 { align-self: end; font-size: calc(var(--side) / 8.4) }
  .picture { position: sticky; top: 2svh; display: grid; align-items: center; width: 100%; height: 96svh }
  .panel { width: 100% }
}

/* On a short phone the web keeps its size, so the clouds and then the title give way. */
@media (orientation: portrait) and (max-height: 780px) {
  main { gap: 0; padding: 0.6rem 0 0 }
  h1 { font-size: 1.6rem }
  .panel { width: min(100% - 1.5rem, 28rem) }

  /* sky.css flattens the clouds, which leaves the bottom 50 of the stage's units empty. */
  .picture { margin-bottom: calc(min(100%, 62svh) * -50 / 800) }
}

@media (orientation: portrait) and (max-height: 630px) {
  main { padding: 0 }
  h1 { position: absolute; clip-path: inset(50%) }
}
