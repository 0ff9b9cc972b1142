.sparkle {
  fill: white;
  stroke: #b86a00;
  stroke-width: 1;
}

.stripe { fill: #9db4ff }

.halo,
.picked-out,
.cut-rim,
.cut-line,
.snip,
.doom-rim,
.doom-line {
  fill: none;
  stroke: white;
  stroke-linecap: round;
  stroke-linejoin: round;
}

.halo { stroke-width: 17 }
.halo .blade { stroke-width: 9 }
.doom-rim { stroke-width: 7 }

.picked-out {
  stroke: var(--spotlight);
  stroke-width: 19;
}

.picked-out .blade { stroke-width: 13 }

.doom-line {
  stroke: var(--alarm);
  stroke-width: 3;
  stroke-dasharray: 5 6;
}

.cut-rim { stroke-width: 12 }
.cut-rim .blade { stroke-width: 9 }
.snip { stroke-width: 3.5 }

.cut-line {
  stroke: var(--alarm);
  stroke-width: 5;
}

.dropping { animation: drop 2.4s both }
.dropping .cut-line .blade { fill: var(--paper) }

.doom rect,
.snip circle,
.loss circle {
  fill: var(--alarm);
  stroke: white;
  stroke-width: 2;
}

text {
  fill: white;
  font-weight: 700;
  text-anchor: middle;
}

.doom text { font-size: 24px }
.peek rect { fill: var(--ink) }
.peek text { font-size: 21px }
.loss text { font-size: 15px }

.spot {
  fill: var(--paper);
  stroke: var(--your-color);
  stroke-width: 3.5;
}

.last-move {
  opacity: 0;
  animation: linger 3s;
}

.gain {
  stroke: var(--sugar);
  stroke-width: 4;
  paint-order: stroke;
  font-size: 22px;
  animation: float-up 1.2s ease-out both;
}

@keyframes linger {
  0% { opacity: 0 }
  10%, 70% { opacity: 1 }
}

@keyframes drop {
  35% { translate: 0 0; animation-timing-function: ease-in }
  75% { opacity: 1 }
  100% { opacity: 0; translate: 0 260px }
}

@keyframes float-up {
  0% { opacity: 0 }
  20%, 75% { opacity: 1 }
  100% { opacity: 0; translate: 0 -26px }
}
