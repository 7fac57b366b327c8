.history { width: min(47rem, 100vw - 24px); max-width: none }
h2 { margin: 0; color: var(--gold); font-size: 1.6rem; font-family: var(--font-heading) }

.counts { margin: 4px 0 }
.counts b { white-space: nowrap }
.blank { color: var(--muted-foreground) }
.behind { color: var(--loss) }

/* A win is filled in, so that it stands out even for those who can't tell the colors apart. */
.ahead { padding: 1px 7px; border-radius: 1em; background: var(--mint); color: #120c26 }

@media (width < 48rem), (height <= 480px) {
  .history { padding: 16px }
}

/* On a phone each concert is a card, and its four figures go side by side to keep it short. */
@media (width < 48rem) {
  .history :global(tr:has(.row-link)) {
    display: grid;
    grid-template-columns: 8fr 4.5fr 7fr 5fr;
    gap: 2px;
    padding-block: 8px;
  }

  .history :global(tr::before), .history :global(tr::after) { content: none }
  .history :global(tr:has(.row-link) td) { display: block; align-self: baseline; padding: 0 }
  .history :global(td:nth-child(-n + 2)) { grid-column: span 2 }
  .history :global(td:nth-child(2)::before) { content: none }

  .history :global(td.numeric::before) {
    float: none;
    display: block;
    width: auto;
    margin: 0;
    font-size: 0.7rem;
    white-space: nowrap;
  }
}

/* The counts may take two lines, and mustn't move a row from under a finger when they come. */
@media (width < 560px) {
  .counts { min-height: 2lh }
}
