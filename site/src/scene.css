.scene {
  display: block;
  width: 100%;
  user-select: none;
}

.frame,
.pane-edge {
  fill: var(--paper);
  stroke: var(--ink);
  stroke-width: 2.5;
}

.pane-edge { fill: none }
.aiming { cursor: pointer }
