.singer { position: relative; display: block; width: 100%; height: 100%; overflow: visible }
.shadow { fill: #0006 }
.collar { fill: var(--section-color) }
.cheek { fill: #f0626a; opacity: 0.35 }
.pupil { fill: #23182b }
.line { fill: none; stroke: #23182b; stroke-width: 2.2; stroke-linecap: round }
.lips { stroke: #7d2435 }
.mouth { fill: #5c1426; stroke: #d9737d; stroke-width: 1.2 }
.note { fill: var(--gold) }
.snore { fill: var(--drowsy); font: italic 700 15px var(--font-sans) }

/* A die that isn't part of its row's harmony stands out of the light. */
.unlit { --die-front: #b9b7c8; --die-edge: #807d98 }

.wide_awake { --die-outline: var(--mint) }

@media (prefers-reduced-motion: no-preference) {
  .singing .head { animation: sway 3.2s calc(var(--seat) * -0.23s) ease-in-out infinite }
  .yawning .head { animation: stretch 0.75s ease-in-out }

  .yawning .mouth {
    transform-box: fill-box;
    transform-origin: center;
    animation: gape 0.75s ease-in-out;
  }

  .yawning .body { animation: tumble 0.75s ease-in }
  .body, .mint { animation: land 0.3s ease-out }
  .note, .snore { animation: bob 1.6s calc(var(--seat) * -0.37s) ease-in-out infinite alternate }
}

@keyframes sway { 0%, 100% { rotate: -5deg } 50% { rotate: 5deg } }
@keyframes bob { to { translate: 1px -5px; opacity: 0.55 } }
@keyframes stretch { 55% { scale: 1.3; rotate: -12deg; translate: 0 -7px } }
@keyframes gape { from { scale: 0.3 } 55% { scale: 1.12 } }
@keyframes tumble { 25% { rotate: -14deg; scale: 0.92 } to { rotate: 360deg; scale: 0.7 } }
@keyframes land { from { scale: 0.7 } 60% { scale: 1.12 } }
