.clay { fill: var(--clay) }
.rim { fill: var(--rim) }
.soil { fill: #3d2a3c }
.pupil { fill: var(--ink) }

.eye-white {
  fill: white;
  stroke: var(--ink);
  stroke-width: 1.5;
}

.mouth,
.jitters {
  fill: none;
  stroke: var(--ink);
  stroke-width: 2.5;
  stroke-linecap: round;
  stroke-linejoin: round;
}

.trembling { animation: rattle 0.22s infinite alternate }
.doomed { animation: rattle 0.08s infinite alternate }

.fall {
  --way: 1;
  --growing-time: 0s;
  opacity: 0;
  animation: topple 1.8s both;
}

.fall.leftward { --way: -1 }

.shards.fresh > * { animation: burst 0.2s 1.5s both }

.crash {
  fill: var(--alarm);
  stroke: white;
  stroke-width: 10;
  stroke-linejoin: round;
  paint-order: stroke;
  font-size: 52px;
  font-weight: 900;
  text-anchor: middle;
  rotate: -8deg;
  animation: burst 0.3s 1.5s cubic-bezier(0.3, 1.8, 0.6, 1) both;
}

@keyframes rattle {
  from { rotate: -1.5deg }
  to { rotate: 1.5deg }
}

/* It nearly rights itself, and then it goes. */
@keyframes topple {
  0% { opacity: 1; rotate: 0deg }
  18% { rotate: calc(var(--way) * 8deg) }
  34% { rotate: calc(var(--way) * 3deg); animation-timing-function: cubic-bezier(0.6, 0, 0.9, 0.6) }
  68% { translate: 0 0; animation-timing-function: ease-in }
  90% { opacity: 1 }
  100% { rotate: calc(var(--way) * 125deg); translate: calc(var(--way) * 60px) 300px }
}

@keyframes burst {
  from { scale: 0 }
}
