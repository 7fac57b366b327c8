.podium {
  position: relative;
  display: flex;
  flex-direction: column;
  gap: 10px;
  min-height: 240px;
  padding: 16px;
  border: 1px solid var(--panel-edge);
  border-radius: 14px;
  background: var(--panel);
  outline: none;
}

.narration { margin: 0; font: 1.2rem / 1.3 var(--font-heading) }
.hint { margin: 0; color: var(--muted-foreground); font-size: 0.92rem; line-height: 1.4 }

.moves { display: grid; grid-auto-columns: 1fr; grid-auto-flow: column; gap: 8px; margin-top: auto }
.moves button { min-height: 44px; padding-inline: 4px; font-weight: 700; line-height: 1.1; white-space: normal }
.moves .mint:enabled { color: var(--mint) }

/* The verdict and the comparison take two lines each, and nothing should move when they arrive. */
.finale .narration { min-height: 2.6em }
.comparison { min-height: 2.7em; margin: -4px 0 0; color: var(--drowsy); line-height: 1.35 }

/* On a short phone the buttons stay in reach while the stage is in view. */
@media (width < 880px) {
  .podium { padding: 12px }
  .podium:has(:global(.steps)) { gap: 6px; padding-block: 8px }

  .moves:has(:enabled) {
    position: sticky;
    bottom: 0;
    margin-bottom: -8px;
    padding: 8px 0;
    background: var(--panel);
  }
}

@media (width >= 560px) and (height <= 480px) {
  .podium { gap: 6px; min-height: 204px; padding: 8px 10px }
  .narration { font-size: 1rem }
  .hint, .comparison { font-size: 0.85rem }
  .moves:has(:enabled) { position: static; margin-bottom: 0; padding: 0 }
}
