.reminders {
  display: grid;
  gap: 0.3rem;
  margin: 0;
  padding: 0;
  color: var(--soft-ink);
  font-size: 0.85rem;
}

.reminders li {
  display: grid;
  grid-template-columns: 1.5rem 1fr;
  margin: 0;
}

.reminders :global(svg) { margin-top: 0.2em }

.help {
  width: min(40rem, 100vw - 1.5rem);
  max-width: none;
}

header {
  display: flex;
  align-items: center;
  justify-content: space-between;
}

h2 { font: italic 700 1.8rem var(--font-heading) }
h3 { margin: 0.8rem 0 0.1rem }
p { margin: 0 }
details { margin-top: 0.8rem }

figure {
  display: grid;
  grid-template-columns: repeat(6, minmax(0, 1fr));
  grid-template-rows: auto 4.2rem;
  margin: 0.5rem 0 0;
  padding: 0.4rem 0.7rem 0.2rem;
  border-radius: var(--radius);
  background: var(--pale-sunlight);
}

figure.spindly { background: var(--pale-shadow) }

figcaption {
  grid-column: 1 / -1;
  margin: 0;
  color: var(--ink);
  font-weight: 700;
}

@media (min-width: 52rem) and (max-height: 42rem) {
  .reminders { display: none }
}

@media (width < 20rem) {
  header { flex-wrap: wrap }
}
