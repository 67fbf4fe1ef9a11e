section { display: grid; gap: 0.8rem; justify-items: start; animation: appear 2.5s ease-in }

h2 { margin: 0; outline: none; font-size: 2.2rem; font-weight: 400 }
p { margin: 0; color: var(--mist); line-height: 1.5; overflow-wrap: anywhere }
#released { color: var(--moonlight); font: italic 1.3em / 1.35 var(--font-heading) }
button { margin-block: 0.5rem }

@media (min-width: 900px) and (min-height: 560px) {
  section { gap: 1.2rem; padding-top: 6svh; font-size: 1.1rem }
  h2 { font-size: 4rem }
}

/* No worry is too long for a phone, since the button comes up beside the heading, above them. */
@media (max-width: 599px), (max-height: 559px) {
  section { grid-template-columns: 1fr auto; align-items: center; gap: 0.4rem; padding-bottom: 0.5rem }
  h2 { font-size: 1.7rem }
  p { grid-column: 1 / -1; font-size: 0.95rem; line-height: 1.3 }
  #released { font-size: 1.15rem; line-height: 1.25 }
  button { grid-area: 1 / 2; margin-block: 0.25rem }
}

@keyframes appear {
  from { opacity: 0 }
}
