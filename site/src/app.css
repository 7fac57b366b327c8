/* The stage is about square, so the window's height decides how wide it can be. */
.hall {
  --stage-width: clamp(480px, (100dvh - 100px) * 1.02, 860px);
  max-width: calc(var(--stage-width) + 470px);
  margin: 0 auto;
  padding: 0 20px 24px;
  background: none;
  outline: none;
}

header { display: flex; align-items: center; justify-content: space-between; padding: 14px 0 }
hgroup { display: flex; flex-direction: row; align-items: baseline; gap: 12px; white-space: nowrap }
hgroup p { margin: 0; color: var(--muted-foreground) }
h1 { margin: 0; color: var(--gold); font-size: 2rem; font-style: italic }
.tools { display: flex }
.alert { margin-bottom: 14px }

main { display: grid; grid-template-columns: minmax(0, 1fr) 406px; align-items: start; gap: 24px }
.wings { position: relative; display: flex; flex-direction: column; gap: 14px; min-width: 0 }

@media (width < 880px) {
  .hall { max-width: 620px; padding-inline: 10px }
  header { padding: 8px 0 }
  hgroup { flex-direction: column; gap: 0 }
  hgroup p { font-size: 0.8rem }
  h1 { font-size: clamp(1.15rem, 6vw, 1.8rem) }
  .tools button { width: 40px; padding: 0 }
  .tool-label { display: none }

  /* The scoreboard moves above the stage. */
  main { grid-template-columns: minmax(0, 1fr); gap: 10px }
  .wings { display: contents }
  .wings > :global(.scoreboard) { order: -1 }
}

/* On a phone held sideways the stage has the full height, and all else goes beside it. */
@media (width >= 560px) and (height <= 480px) {
  .hall {
    display: grid;
    grid-template: auto auto 1fr auto / min(max(250px, 100dvh - 24px), 53%) minmax(0, 1fr);
    gap: 0 12px;
    max-width: 880px;
    padding-inline: 8px;
  }

  main { display: contents }
  main > :global(.stage) { grid-area: 1 / 1 / 4; align-self: start; margin-top: 16px }
  main > :global(.notebook) { margin-top: 14px }
  header, .alerts, .wings { grid-column: 2 }
  .wings { grid-row: 3; display: flex; gap: 6px }

  header { padding: 2px 0 }
  hgroup { flex-direction: column; gap: 0 }
  hgroup p { font-size: 0.75rem; line-height: 1.1 }
  h1 { font-size: clamp(0.9rem, 2.6vw, 1.15rem); line-height: 1.1 }
  .tools button { width: min(40px, 5.6vw); min-width: 0; padding: 0 }
  .tool-label { display: none }
}
