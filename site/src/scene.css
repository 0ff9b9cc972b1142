.scene {
  display: block;
  position: relative;
  z-index: 1;
  width: 100%;
  overflow: visible;
  user-select: none;
}

.frame,
.pane-edge {
  fill: var(--paper);
  stroke: var(--ink);
  stroke-width: 2.5;
}

.pane-edge { fill: none }
.aiming { cursor: pointer }

/* Pieces that come back as the shears move on aren't growing. */
.cutting { --growing-time: 0s }

.trembling { animation: quiver 0.22s infinite alternate }
.doomed { animation: quiver 0.08s infinite alternate }

/* The preview redraws the shapes under the pointer, which would otherwise lose a click. */
.scene > * { pointer-events: none }

@keyframes quiver {
  from { transform: skewX(-0.35deg) }
  to { transform: skewX(0.35deg) }
}
