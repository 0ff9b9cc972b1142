.sparkle {
  fill: white;
  stroke: #b86a00;
  stroke-width: 1;
}

.stripe { fill: #9db4ff }

.halo,
.doom-rim,
.doom-line {
  fill: none;
  stroke: white;
  stroke-linecap: round;
  stroke-linejoin: round;
}

.halo { stroke-width: 17 }
.halo .blade { stroke-width: 9 }
.doom-rim { stroke-width: 7 }

.doom-line {
  stroke: var(--alarm);
  stroke-width: 3;
  stroke-dasharray: 5 6;
}

.doom rect,
.loss circle {
  fill: var(--alarm);
  stroke: white;
  stroke-width: 2;
}

text {
  fill: white;
  font-weight: 700;
  text-anchor: middle;
}

.doom text { font-size: 24px }
.loss text { font-size: 15px }

.spot {
  fill: var(--paper);
  stroke: #c4410f;
  stroke-width: 3.5;
}
