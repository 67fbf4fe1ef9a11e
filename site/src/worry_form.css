form { display: grid; gap: 1.25rem; justify-items: stretch }
p { margin: 0; color: var(--mist); font-size: 1.1rem; line-height: 1.5 }
h2 { margin: 0 0 0.2rem; font-size: 1.45rem; font-weight: 400 }
small { color: var(--mist); font-size: 0.85rem }

.worries {
  display: grid;
  grid-template-columns: 1fr 1fr;
  gap: 0.5rem;
  margin-top: 0.8rem;
}

.worry { position: relative; min-width: 0 }
.worry small { display: block; padding-top: 0.15rem; color: var(--moonlight); font-size: 0.8rem; text-align: center }

.worry::before {
  content: "";
  position: absolute;
  top: 0.9rem;
  left: 0.85rem;
  width: 0.8rem;
  height: 0.8rem;
  border-radius: 50%;
  background: oklch(68% 0.14 var(--hue));
  pointer-events: none;
}

input {
  width: 100%;
  min-height: 2.6rem;
  padding-left: 2.2rem;
  border: 1px solid #ffffff38;
  border-radius: 2rem;
  background: #ffffff0f;
  color: var(--moonlight);
  font-size: 1rem;
  text-overflow: ellipsis;
}

input::placeholder { color: #b0a7d0; font-style: italic }

.loads { display: grid; grid-template-columns: repeat(3, 1fr); padding: 3px; border-radius: 2rem; background: #0000003a }
.loads button { min-height: 2.3rem; padding: 0; border: 0; background: none; color: var(--mist) }
.loads button[aria-pressed="true"] { background: #ffffff29; color: #fff }

#begin { width: 100% }

/* These stay in sight while the fields scroll behind them. */
.start {
  position: sticky;
  bottom: 0;
  display: grid;
  gap: inherit;
  margin-block: -0.5rem;
  padding-block: 0.5rem;
  border-radius: 1.75rem 1.75rem 0 0;
  backdrop-filter: blur(14px);
}

@media (max-height: 780px) and (orientation: portrait), (max-height: 560px) {
  form { gap: 0.5rem; padding-bottom: 0.5rem }
  p { font-size: 0.95rem; line-height: 1.3 }
  h2 { margin: 0; font-size: 1.2rem }
  small { font-size: 0.8rem }
  .worries { gap: 0.35rem 0.5rem; margin-block: 0.3rem }
  input { min-height: 2.4rem }
  .worry::before { top: 0.8rem }

  /* In one row, they leave the first few fields in sight. */
  .start { display: flex; flex-wrap: wrap; padding-block: 0.35rem }
  .loads { flex: auto; grid-template-columns: repeat(3, auto) }
  .loads button { padding-inline: 0.4rem; font-size: 0.85rem }
  #begin { flex: auto; width: auto; min-height: 2.75rem; padding-inline: 0.7rem; font-size: 0.9rem }
}
