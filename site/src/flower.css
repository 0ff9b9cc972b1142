.head { animation: open 1.4s cubic-bezier(0.3, 1.35, 0.5, 1) }

.back,
.front {
  stroke: #8a3d00;
  stroke-width: 2;
  stroke-linejoin: round;
}

.back { fill: var(--blaze) }
.front { fill: #ffbe14 }
.disc { fill: #46220f }
.seed { fill: #d9932e }

.pollen {
  fill: white;
  animation: scatter 1.6s 3 ease-out;
}

@keyframes open {
  from { scale: 0.15; rotate: -120deg }
}

@keyframes scatter {
  60% { opacity: 1 }
  100% { opacity: 0; translate: 0 -220px }
}
