.history { width: min(36rem, 100vw - 24px); max-width: none }
h2 { margin: 0; color: var(--gold); font-size: 1.6rem; font-family: var(--font-heading) }
