ul { display: grid; grid-template-columns: repeat(6, minmax(0, 1fr)); margin: 0; padding: 0; list-style: none }
li { display: grid; justify-items: center; gap: 4px; margin: 0 }
svg { width: 34px }
p { margin: 8px 0 0; color: var(--muted-foreground); font-size: 0.85rem; line-height: 1.35 }

b { font-variant-numeric: tabular-nums }
.gain { color: var(--mint) }
.loss { color: var(--loss) }

@media (width >= 560px) and (height <= 480px) {
  li { gap: 0; font-size: 0.85rem }
  svg { width: 26px }
  p { margin-top: 2px; font-size: 0.78rem; line-height: 1.2 }
}
