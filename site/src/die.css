.front { fill: var(--die-front, #fffaf0); transition: fill 0.3s }
.edge { fill: var(--die-edge, #cbbd9f); transition: fill 0.3s }
.outline { fill: var(--die-outline, none) }

/* Each number has a color too, so that matching neighbors are easy to spot. */
.face-1 .pip { fill: #c81e3a }
.face-2 .pip { fill: #b85600 }
.face-3 .pip { fill: #14753c }
.face-4 .pip { fill: #1259c3 }
.face-5 .pip { fill: #9526a8 }
.face-6 .pip { fill: #211c33 }

.wrapper { fill: var(--mint) }
.candy { fill: #fff; stroke: var(--mint); stroke-width: 2 }
.stripe { fill: #e5304d }
