form { display: grid; gap: 1.25rem; justify-items: stretch }
p { margin: 0; color: var(--mist); font-size: 1.1rem; line-height: 1.5 }
h2 { margin: 0 0 0.2rem; font-size: 1.45rem; font-weight: 400 }
small { color: var(--mist); font-size: 0.85rem }

.worries {
  display: grid;
  grid-template-columns: 1fr 1fr;
  gap: 0.5rem;
  margin-top: 0.8rem;
}

.worry { position: relative; min-width: 0 }
.worry small { display: block; padding-top: 0.15rem; color: var(--moonlight); font-size: 0.8rem; text-align: center }

.worry::before {
  content: "";
  position: absolute;
  top: 0.9rem;
  left: 0.85rem;
  width: 0.8rem;
  height: 0.8rem;
  border-radius: 50%;
  background: oklch(68% 0.14 var(--hue));
  pointer-events: none;
}

input {
  width: 100%;
  min-height: 2.6rem;
  padding-left: 2.2rem;
  border: 1px solid #ffffff38;
  border-radius: 2rem;
  background: #ffffff0f;
  color: var(--moonlight);
  font-size: 1rem;
  text-overflow: ellipsis;
}

input::placeholder { color: #b0a7d0; font-style: italic }

.loads { display: grid; grid-template-columns: repeat(3, 1fr); padding: 3px; border-radius: 2rem; background: #0000003a }
.loads button { min-height: 2.3rem; padding: 0; border: 0; background: none; color: var(--mist) }
.loads button[aria-pressed="true"] { background: #ffffff29; color: #fff }

#begin { width: 100% }
