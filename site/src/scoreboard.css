.scoreboard { display: flex; justify-content: space-between; gap: 4px; margin: 0; scroll-margin: 6px }

dt {
  margin-bottom: 4px;
  color: var(--muted-foreground);
  font-size: 0.72rem;
  font-weight: 700;
  letter-spacing: 0.1em;
  text-transform: uppercase;
}

dd { margin: 0 }

/* The yawns shrink to make room for the rest. */
.scoreboard > :has(.yawn-token), .yawn-token { min-width: 0 }

.score { min-width: 1.5em; color: var(--gold); font: 700 2.6rem / 36px var(--font-heading) }
.tokens { display: flex; align-items: center; gap: 3px; height: 36px }
.tokens svg { width: min(26px, 6vw); transition: opacity 0.4s, scale 0.4s }
.tokens .mint-token { width: min(32px, 7.5vw) }
.spent { opacity: 0.18; scale: 0.75 }

.yawn-token circle { fill: var(--drowsy) }
.yawn-token path { fill: none; stroke: var(--ink); stroke-width: 2; stroke-linecap: round }
.yawn-token ellipse { fill: var(--ink) }

@media (width >= 560px) and (height <= 480px) {
  dt { margin: 0; font-size: 0.62rem; line-height: 1.2 }
  .score { font-size: 1.7rem; line-height: 26px }
  .tokens { height: 26px }
  .tokens svg { width: min(22px, 2.7vw) }
  .tokens .mint-token { width: min(26px, 3.8vw) }
}
