.opponents {
  display: grid;
  gap: 0.65rem;
}

button {
  display: grid;
  grid-template-columns: 1fr auto;
  gap: 0;
  padding: 0.5rem 0.8rem;
  border: 2px solid var(--ink);
  border-radius: var(--radius);
  background: #ffe680;
  box-shadow: 3px 3px 0 var(--shadow);
  color: var(--ink);
  text-align: start;
}

button:hover { background: var(--sunlight) }
b { font: 700 1.2rem var(--font-heading) }
small { color: var(--ink) }
span { grid-column: span 2 }

@media (width < 20rem) {
  button { grid-template-columns: minmax(0, 1fr) }
  span { grid-column: auto }
}
