p { margin: 0 }
.leggy { color: var(--shadow) }

/* It goes ahead of the news, or in a preview, takes the place of the prompt's heading. */
.bloom {
  order: -1;
  font-weight: 700;
}

.bloom.won { color: #1d6b14 }

.peril {
  color: var(--alarm);
  font-weight: 700;
}
