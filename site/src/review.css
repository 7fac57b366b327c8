.figures { display: flex; justify-content: space-around; margin: 0; text-align: center }
.figures div { flex: 1 }
dt { color: var(--muted-foreground); font-size: 0.85rem }
dd { margin: 0; font: 700 2rem / 1.1 var(--font-heading) }
.yours dd { color: var(--gold) }
.aside { margin: -6px 0 0; color: var(--muted-foreground); font-size: 0.8rem; text-align: center }

.onward { display: grid; grid-template-columns: 1fr 1fr; gap: 8px }
.onward button { min-height: 44px; padding-inline: 6px; font-weight: 700; line-height: 1.1; white-space: normal }
.to-notes { grid-column: 1 / -1 }
