.hall { max-width: 1170px; margin: 0 auto; padding: 0 20px 24px; background: none; outline: none }

header { display: flex; align-items: center; justify-content: space-between; padding: 14px 0 }
hgroup { display: flex; flex-direction: row; align-items: baseline; gap: 12px; white-space: nowrap }
hgroup p { margin: 0; color: var(--muted-foreground) }
h1 { margin: 0; color: var(--gold); font-size: 2rem; font-style: italic }
.tools { display: flex }
.alert { margin-bottom: 14px }

/* The stage is about square, so the window's height decides how wide it can be. */
main { display: grid; grid-template-columns: clamp(480px, (100dvh - 100px) * 1.02, 700px) 1fr; align-items: start; gap: 24px }
.wings { position: relative; display: flex; flex-direction: column; gap: 14px; min-width: 0 }
