/* It keeps its usual height, so that the buttons under it stay put, and stretches only for words
   that wouldn't otherwise fit. */
.prompt {
  display: flex;
  flex-direction: column;
  min-height: var(--usual-height);
  padding: 0.55rem 0.75rem;
  overflow: auto;
  border-radius: var(--radius);
  background: var(--paper);
  box-shadow: 0 1px 0 1px var(--paper-edge);
  font-size: 0.88rem;
  line-height: 1.45;
  --usual-height: 10.1rem;
}

/* A forecast changes as you aim, so it never stretches the box on a screen where it should fit. */
@media (width >= 20rem) {
  .prompt:not(.news) { height: var(--usual-height) }
}

/* A race or a lot of news is set closer, and short sentences share a row. */
.news:has(.ripe + .bloom, p:nth-of-type(4)) {
  flex-flow: row wrap;
  align-content: start;
  column-gap: 0.3em;
  line-height: 1.15;

  h2,
  .ripe,
  .bloom {
    width: 100%;
    margin: 0;
  }
}

h2 {
  order: -2;
  margin: 0 0 0.25rem;
  font-size: 1.15rem;
}

h2.result { font: italic 700 2.1rem var(--font-heading) }
p { margin: 0 }

/* A threat matters more than the news, so it goes first. */
.ripe {
  order: -1;
  color: var(--caution);
  font-weight: 700;
}

.leggy { color: var(--shadow) }

/* It goes ahead of the news, or in a preview, takes the place of the prompt's heading. */
.bloom {
  order: -1;
  font-weight: 700;
}

.bloom.won { color: #1d6b14 }

.peril {
  color: var(--alarm);
  font-weight: 700;
}

.with-finger { display: none }

@media (pointer: coarse) {
  .with-mouse { display: none }
  .with-finger { display: inline }
}

.round {
  display: flex;
  flex-wrap: wrap;
  align-items: baseline;
  gap: 0 0.5rem;
  line-height: 1.25;
}

.round span {
  color: var(--soft-ink);
  font-size: 0.8rem;
}

.turns {
  display: flex;
  gap: 3px;
  margin-left: auto;
}

.turns i {
  width: 0.7rem;
  height: 0.7rem;
  border: 2px solid var(--rim);
  border-radius: 50%;
}

.turns .taken { background: var(--rim) }

.cuts {
  display: flex;
  flex-wrap: wrap;
  justify-content: space-between;
  column-gap: 0.5rem;
  width: 100%;
  margin: 0;
  padding: 0;
  font-size: 0.75rem;
  list-style: none;
}

.cuts li {
  margin: 0;
  color: var(--accent);
  font-weight: 700;
}

.cuts .spent {
  color: var(--soft-ink);
  font-weight: 400;
}

@media (max-width: 52rem) {
  .prompt {
    --usual-height: 6rem;
    padding-block: 0.35rem;
    line-height: 1.35;
  }

  h2 { font-size: 1rem }
}

/* As beside the window, the longest forecast wraps to seven lines. */
@media (max-width: 36rem) {
  .prompt {
    --usual-height: 8.1rem;
    line-height: 1.2;
  }
}

/* Here a forecast can be longer still. */
@media (width < 20rem) {
  .prompt {
    overflow-wrap: anywhere;
    --usual-height: 9.2rem;
  }
}
