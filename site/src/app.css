.hall { max-width: 1170px; margin: 0 auto; padding: 0 20px 24px; background: none }

header { display: flex; align-items: center; gap: 12px; padding: 14px 0 }
h1 { margin: 0; color: var(--gold); font-size: 2rem; font-style: italic }
.billing { margin: 8px 0 0; color: var(--muted-foreground) }
nav { display: flex; gap: 2px; margin-left: auto }
.alert { margin-bottom: 14px }

main { display: grid; grid-template-columns: clamp(480px, (100dvh - 100px) * 1.02, 700px) 1fr; gap: 24px }
.wings { display: flex; flex-direction: column; gap: 14px; min-width: 0 }
