.singer { display: block; width: 100%; height: 100%; overflow: visible }
.shadow { fill: #0006 }
.collar { fill: var(--section-color) }
.cheek { fill: #f0626a; opacity: 0.35 }
.pupil { fill: #23182b }
.line { fill: none; stroke: #23182b; stroke-width: 2.2; stroke-linecap: round }
.mouth { fill: #5c1426 }
.note { fill: var(--gold) }

/* A die that isn't part of its row's harmony stands out of the light. */
.resting { --die-front: #b9b7c8; --die-edge: #807d98 }

@media (prefers-reduced-motion: no-preference) {
  .singing .head { animation: sway 3.2s calc(var(--seat) * -0.23s) ease-in-out infinite }
  .note { animation: bob 1.6s calc(var(--seat) * -0.37s) ease-in-out infinite alternate }
}

@keyframes sway { 0%, 100% { rotate: -5deg } 50% { rotate: 5deg } }
@keyframes bob { to { translate: 1px -5px; opacity: 0.55 } }
