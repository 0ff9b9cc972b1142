.turn-buttons {
  display: flex;
  gap: 0.4rem;
}

button {
  min-width: 2.6rem;
  min-height: 2.6rem;
  border: 2px solid var(--ink);
  font-weight: 700;
}

button[aria-pressed="true"] {
  background: var(--sunlight);
  color: var(--ink);
}

#grow { flex: 1 }
#pass { background: var(--pale-sunlight) }

/* Five buttons have to share the row. */
.turn-buttons:has(#pass) button {
  padding-inline: 0.25rem;
  white-space: nowrap;
}

@media (width < 20rem) {
  .turn-buttons { flex-wrap: wrap }
  .turn-buttons > :last-child { width: 100% }
  #grow { flex-basis: auto }
}
