.help { width: min(38rem, 100vw - 24px); max-width: none }
h2 { margin: 0 0 12px; outline: none }

svg { display: block; flex: none; width: min(100%, 380px); margin: 4px auto 12px }
text { fill: var(--muted-foreground); font-size: 16px; text-anchor: middle }
path { fill: var(--drowsy) }
ul { display: grid; gap: 6px; margin: 0; padding: 0; list-style: none }
li b { color: var(--drowsy) }
