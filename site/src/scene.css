.scene {
  display: block;
  width: 100%;
  user-select: none;
}

.frame,
.pane-edge {
  fill: var(--paper);
  stroke: var(--ink);
  stroke-width: 2.5;
}

.pane-edge { fill: none }

.sparkle {
  fill: white;
  stroke: #b86a00;
  stroke-width: 1;
}

.aiming { cursor: pointer }

.spot {
  fill: var(--paper);
  stroke: #c4410f;
  stroke-width: 3.5;
}

.spot.chosen { fill: #c4410f }
