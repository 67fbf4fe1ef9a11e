section { display: grid; gap: 0.6rem }

h2 { width: fit-content; margin: 0; color: var(--mist); font-size: 1.3rem; font-weight: 400; line-height: 1.1 }
h2 b { color: #fff; font-size: 2em; font-weight: 400; font-variant-numeric: lining-nums tabular-nums }

header { position: relative }

/* It takes no room from the web or the words, and lies above the picture's empty edge. */
#take-back {
  position: absolute;
  right: 0;
  bottom: 0;
  z-index: 1;
  min-height: 2.75rem;
  padding-inline: 0.9rem;
  font-size: 0.9rem;
  touch-action: manipulation;
}

/* The room for three lines keeps the buttons still as the advice changes. */
p { min-height: 4.5em; margin: 0; color: var(--mist); line-height: 1.5; overflow-wrap: anywhere }

.tools { display: grid; grid-auto-flow: column; grid-auto-columns: 1fr; gap: 0.6rem }
.tools button { padding-inline: 0.5rem }

footer { display: flex; flex-wrap: wrap; margin-inline: -0.7rem }

@media (min-width: 900px) and (min-height: 560px) {
  section { gap: 1.1rem; padding-top: 5svh }
  h2 { font-size: 1.7rem }
  h2 b { font-size: 3.4em }
  p { font-size: 1.1rem }

  /* A narrow panel has no room for it beside a long count's word. */
  #take-back { bottom: 3.2rem }
}

/* This leaves room for six lines of advice, which two of the widest labels can take. */
@media (orientation: portrait) and (max-height: 780px) {
  section { gap: 0.25rem }
  h2 { font-size: 1.1rem }
  h2 b { font-size: 1.6em }
  p { min-height: 3.9em; font-size: 0.95rem; line-height: 1.3 }
  .tools button { min-height: 2.75rem }

  /* It looks slim enough to fit under the clouds, but a thumb has as much to hit. */
  #take-back {
    margin: -0.4rem;
    padding: 0 0.7rem;
    border: 0.45rem solid transparent;
    background-clip: padding-box;
    box-shadow: inset 0 0 0 1px #ffffff47;
    outline-offset: -0.35rem;
  }
}
