.stem {
  fill: none;
  stroke: var(--stem);
  stroke-width: 11;
  stroke-linecap: round;
  animation: lengthen var(--growing-time, 0.35s) ease-out;
}

.stem.to-shoot { stroke-width: 8 }
.stem.spindly { stroke-width: 4.5 }
.stem.to-leaf { stroke-width: 4.5 }
.stem.to-leaf.spindly { stroke-width: 3 }

.blade {
  fill: var(--leaf);
  animation: unfurl var(--growing-time, 0.35s) ease-out;
}

.veins {
  fill: none;
  stroke: var(--vein);
  stroke-width: 1.3;
  stroke-linecap: round;
  animation: unfurl var(--growing-time, 0.35s) ease-out;
}

.bud { transition: scale 0.6s }
.sepals { fill: var(--stem) }
.eye { fill: var(--vein) }
.petal { fill: #ff9412 }

@keyframes lengthen {
  from { stroke-dasharray: 0 1 }
  to { stroke-dasharray: 1 1 }
}

@keyframes unfurl {
  from { scale: 0 }
}
