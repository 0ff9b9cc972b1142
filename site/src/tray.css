.tray {
  display: grid;
  grid-template-columns: repeat(3, minmax(0, 1fr));
  gap: 0.6rem;
  --tile-height: clamp(4.4rem, 13dvh, 7.5rem);
}

.column {
  display: grid;
  grid-template: 2rem var(--tile-height) var(--tile-height) / repeat(2, minmax(0, 1fr));
  gap: 0.55rem;
}

h3 {
  display: flex;
  flex-direction: column;
  margin: 0 0 0 0.15rem;
  color: var(--accent);
  font-size: 1.1rem;
  line-height: 1.1;
}

h3 small {
  color: #7d5200;
  font: 600 0.75rem/1 var(--font-sans);
}

h3 small.spindly { color: var(--shadow) }

button {
  padding: 0.2rem;
  font-size: 0.75rem;
  text-align: center;
  transition: translate 0.12s, box-shadow 0.12s, opacity 0.2s;
}

.shears {
  place-items: center;
  min-height: 0;
  background: var(--paper);
  font-size: 1.1rem;
}

.tile {
  grid-column: span 2;
  grid-template: minmax(0, 1fr) auto / minmax(0, 1fr);
}

.tile:where(.spindly) { background: var(--pale-shadow) }

button:enabled:hover,
button[aria-pressed="true"] {
  translate: -2px -2px;
  box-shadow: 5px 5px 0 var(--shadow);
}

button[aria-pressed="true"] {
  border-color: var(--accent);
  outline: 2px solid var(--accent);
  background: white;
}

button:disabled {
  box-shadow: none;
  opacity: 0.5;
}

svg {
  width: 100%;
  height: 100%;
}

.joint {
  fill: var(--paper);
  stroke: var(--stem);
  stroke-width: 4;
}

.gap {
  display: grid;
  grid-area: span 2 / span 2;
  place-items: center;
  margin: 0;
  padding: 0.5rem;
  border: 2px dashed var(--faded-edge);
  border-radius: var(--radius);
  color: var(--soft-ink);
  font-size: 0.85rem;
  text-align: center;
}

@media (max-width: 52rem) {
  .column {
    grid-template-rows: 2rem 3.5rem;
    gap: 0.3rem;
  }

  .gap { grid-area: auto / span 2 }

  .tile {
    grid-column: auto;
    padding: 0.1rem 0;
    font-size: 0.68rem;
    line-height: 1.1;
    white-space: nowrap;
  }
}

@media (width < 20rem) {
  .tray { grid-template-columns: repeat(auto-fit, minmax(5.9rem, 1fr)) }
}
