p { margin: 0 }
.leggy { color: var(--shadow) }

/* It goes ahead of the news, or in a preview, takes the place of the prompt's heading. */
.bloom {
  order: -1;
  font-weight: 700;
}

.bloom.won { color: #1d6b14 }

.peril {
  color: var(--alarm);
  font-weight: 700;
}

.placing {
  display: flex;
  gap: 0.4rem;
}

button {
  min-width: 2.6rem;
  min-height: 2.6rem;
  border: 2px solid var(--ink);
  font-weight: 700;
}

button[aria-pressed="true"] {
  background: var(--sunlight);
  color: var(--ink);
}

#grow { flex: 1 }
#pass { background: #ffe680 }

/* Five buttons have to share the row. */
.placing:has(#pass) button {
  padding-inline: 0.25rem;
  white-space: nowrap;
}

@media (width < 20rem) {
  .placing { flex-wrap: wrap }
  .placing > :last-child { width: 100% }
  #grow { flex-basis: auto }
}
