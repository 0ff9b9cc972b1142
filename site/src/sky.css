.glass { fill: var(--glass) }
.rooftops { fill: var(--rooftops) }
.ledge { fill: var(--ledge) }
.rays { fill: rgb(255 255 255 / 0.17) }
.stop { fill: var(--sun-track) }

.track {
  fill: none;
  stroke: var(--sun-track);
  stroke-width: 2.5;
  stroke-dasharray: 0 10;
  stroke-linecap: round;
}

.sun path { fill: var(--blaze) }

.sun circle {
  fill: var(--paper);
  stroke: var(--blaze);
  stroke-width: 5;
}

.next-sun circle {
  fill: var(--pale-sunlight);
  stroke: #9a5200;
  stroke-width: 2.5;
  stroke-dasharray: 6 5;
}

.next-sun text {
  fill: #7d4200;
  font-size: 18px;
  font-weight: 700;
  text-anchor: middle;
}
