.history { width: min(44rem, 100vw - 24px); max-width: none }
h2 { margin: 0; color: var(--gold); font-size: 1.6rem; font-family: var(--font-heading) }

.counts { margin: 0 }
.blank { color: var(--muted-foreground) }
.behind { color: var(--loss) }

/* A win is filled in, so that it stands out even for those who can't tell the colors apart. */
.ahead { padding: 1px 7px; border-radius: 1em; background: var(--mint); color: #120c26 }
