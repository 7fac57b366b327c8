.notebook {
  grid-column: 1 / -1;
  display: grid;
  grid-template-columns: repeat(auto-fit, minmax(min(100%, 550px), 1fr));
  align-items: start;
  gap: 14px;
  scroll-margin: 10px;
  outline: none;
}

.notes {
  display: grid;
  grid-template-columns: minmax(0, 1fr);
  gap: 8px;
  padding: 12px 16px;
  border: 1px solid var(--panel-edge);
  border-radius: 14px;
  background: var(--panel);
}

hgroup { display: flex; flex-flow: row wrap; align-items: baseline; justify-content: space-between; gap: 0 12px }
hgroup p { margin: 0; color: var(--muted-foreground); font-size: 0.85rem }
.row-link { color: var(--drowsy); font-weight: 700; text-align: start; white-space: normal }
h2 { margin: 0; font: 1.3rem var(--font-heading) }
.player h2 { color: var(--gold) }
small { display: block; color: var(--muted-foreground); font-size: 0.8rem; font-weight: 400 }

.totals { display: flex; flex-wrap: wrap; justify-content: space-between; gap: 6px; margin: 0 }
dt { color: var(--muted-foreground); font-size: 0.75rem }
dd { margin: 0; font-size: 1.1rem; font-weight: 700; font-variant-numeric: tabular-nums }

.notes :global(tr) { --row-background: var(--panel) }
.notes :global(tr:has(.row-link:hover, [aria-current="true"])) { --row-background: var(--secondary) }
.notes :global(th) { background: var(--panel) }

/* Two tables may be side by side, so the figures keep close, and the choice has whatever is left. */
@media (width >= 48rem) {
  .notes :global(:is(th, td)) { min-width: 0; padding-inline: 12px 0 }
  .notes :global(:is(th, td):first-child) { padding-inline: 0 }
}

/* A line's card has its choice, and then its five figures. */
@media (width < 48rem) {
  .notes { padding-inline: 10px }
  .notes :global(tbody tr) { grid-template-columns: 5fr 4.4fr 4fr 8fr 5.6fr; gap: 0 2px }
  .notes :global(td) { white-space: normal }
  .notes :global(td:first-child) { grid-column: 1 / -1 }
}
