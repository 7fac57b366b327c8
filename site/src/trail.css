.trail {
  position: absolute;
  inset: 0;
  width: 100%;
  height: 100%;
  overflow: visible;
  pointer-events: none;
}

path {
  fill: var(--drowsy);
  stroke: var(--ink);
  stroke-width: 2;
  stroke-linejoin: round;
  filter: drop-shadow(0 0 5px var(--drowsy));
}

@media (prefers-reduced-motion: no-preference) {
  path { animation: reach 0.35s ease-out }
}

@keyframes reach { from { scale: 0.4; opacity: 0 } }
