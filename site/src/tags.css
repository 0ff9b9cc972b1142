/* The padding puts each tag under its pot. */
.tags {
  display: grid;
  grid-template-columns: repeat(6, minmax(0, 1fr));
  margin: 0.2rem 0 0;
  padding: 0 6.8%;
  list-style: none;
}

/* No row's height depends on its words, so the rows line up from tag to tag. */
.tag {
  container-type: inline-size;
  display: grid;
  grid-template: 1.2rem 1.2rem 0.55rem 0.95rem 0.55rem auto / minmax(0, 1fr);
  align-content: space-between;
  align-items: center;
  height: 8.1rem;
  margin: 0 2px;
  padding: 0.25rem 0.4rem 0.3rem;
  border-top: 4px solid var(--accent);
  border-radius: 0 0 8px 8px;
  background: var(--paper);
  box-shadow: 0 1px 0 1px var(--paper-edge);
  font-size: 0.75rem;
  font-variant-numeric: tabular-nums;
  line-height: 1.25;
}

.tag.ripe {
  background: #fff0b0;
  box-shadow: 0 0 0 2px var(--accent);
}

.tag.picked {
  z-index: 1;
  outline: 3px solid var(--spotlight);
  outline-offset: -1px;
}

.tag.fallen {
  align-content: start;
  border-color: var(--faded-edge);
  background: none;
  color: var(--soft-ink);
}

h3,
p {
  display: flex;
  align-items: baseline;
  justify-content: space-between;
  margin: 0;
  white-space: nowrap;
}

h3 {
  color: var(--accent);
  font-size: 0.95rem;
}

h3 small { font: 0.7rem var(--font-sans) }
.sugar b { font-size: 0.95rem }
.coming, .exposure { color: var(--sugar) }
.exposure.shaded { color: var(--shadow) }

.fate {
  grid-row: span 3;
  letter-spacing: -0.02em;
  line-height: 1;
  white-space: normal;
}

.jar,
.level {
  position: relative;
  height: 0.55rem;
  border-radius: 1rem;
}

.jar {
  overflow: hidden;
  background: #eee6cc;
}

.jar div {
  position: absolute;
  height: 100%;
  transition: width 0.4s;
}

.stored { background: #f79a0e }
.to-come { background: var(--sunlight) }

.level {
  --safe: #d5ecc0;
  --near-limit: #ffd0a0;
  --over-limit: #f0626f;
  background: linear-gradient(
    to right,
    var(--over-limit) 10%,
    var(--near-limit) 0 24%,
    var(--safe) 0 49.3%,
    #7fa862 0 50.7%,
    var(--safe) 0 76%,
    var(--near-limit) 0 90%,
    var(--over-limit) 0
  );
}

.bubble {
  position: absolute;
  top: 50%;
  width: 0.7rem;
  height: 0.7rem;
  border: 1.5px solid var(--ink);
  border-radius: 50%;
  translate: -50% -50%;
  transition: left 0.3s;
}

.bubble.now { background: var(--ink) }
.strain.trembling b { color: var(--caution) }

.doomed,
.toppling {
  color: var(--alarm);
  font-weight: 700;
}

@container (max-width: 6.1rem) {
  .detail,
  p { font-size: 0.66rem }
  .sugar b { font-size: 0.8rem }
}

@container (max-width: 5rem) {
  .detail,
  h3 small {
    position: absolute;
    width: 1px;
    overflow: hidden;
    clip-path: inset(50%);
  }

  /* A long strain needs two lines here, so every strain gets them. */
  .strain {
    flex-direction: column;
    height: 2lh;
  }
}

@media (max-width: 52rem) {
  .tags { padding: 0 }

  .tag {
    height: 7.8rem;
    padding-inline: 0.25rem;
  }
}

@media (max-width: 24rem) {
  .tag {
    margin-inline: 1px;
    padding-inline: 2px;
    letter-spacing: -0.03em;
  }

  h3 { font-size: 0.85rem }
}

@media (width < 20rem) {
  .tags {
    grid-template-columns: repeat(3, minmax(0, 1fr));
    row-gap: 0.3rem;
  }

  .tag { padding-inline: 0.25rem }
}

@media (width < 11rem) {
  .tags { grid-template-columns: repeat(2, minmax(0, 1fr)) }
}
