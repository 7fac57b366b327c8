.history { width: min(47rem, 100vw - 24px); max-width: none }
h2 { margin: 0 }

.counts { margin: 4px 0 }
.counts b { white-space: nowrap }
.blank { color: var(--muted-foreground) }
.behind { color: var(--loss) }

/* A win is filled in, so that it stands out even for those who can't tell the colors apart. */
.ahead { padding: 1px 7px; border-radius: 1em; background: var(--mint); color: var(--ink) }

@media (width < 48rem), (height <= 480px) {
  .history { padding: 16px }
}

/* A concert's card has its choir and its progress, and then its four figures. */
@media (width < 48rem) {
  .history :global(tr:has(.row-link)) { grid-template-columns: 8fr 4.5fr 7fr 5fr; gap: 2px }
  .history :global(tr:has(.row-link) td) { align-self: baseline }
  .history :global(td:nth-child(-n + 2)) { grid-column: span 2 }
  .history :global(td:nth-child(2)::before) { content: none }
}

/* The counts may take two lines, and mustn't move a row from under a finger when they come. */
@media (width < 560px) {
  .counts { min-height: 2lh }
}
