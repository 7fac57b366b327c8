.podium { display: flex; flex-direction: column; gap: 12px; padding: 16px; border: 1px solid var(--panel-edge); border-radius: 14px; background: var(--panel) }
.narration { margin: 0; font: 1.2rem / 1.3 var(--font-heading) }

.moves { display: grid; grid-auto-columns: 1fr; grid-auto-flow: column; gap: 8px; margin-top: auto }
.moves button { min-height: 44px; padding-inline: 6px; font-weight: 700 }
.moves .mint:enabled { border-color: var(--mint); color: var(--mint) }
