.opponents {
  display: grid;
  gap: 0.65rem;
}

button {
  grid-template-columns: 1fr auto;
  padding: 0.5rem 0.8rem;
  text-align: start;
}

button:hover { background: var(--sunlight) }
b { font: 700 1.2rem var(--font-heading) }
small { color: var(--ink) }
span { grid-column: span 2 }

@media (width < 20rem) {
  button { grid-template-columns: minmax(0, 1fr) }
  span { grid-column: auto }
}
