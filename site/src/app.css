/* The window is as large as it can be without pushing the pots' tags off the screen. */
main {
  display: grid;
  grid-template:
    "window header" auto
    "window controls" 1fr
    / minmax(0, max(30rem, (100dvh - 10.5rem) * 1000 / 792)) 21.5rem;
  place-content: center;
  gap: 1rem 1.75rem;
  min-height: 100dvh;
  padding: 0.75rem 1.25rem;
  overflow: clip;
  background: var(--wall);
  color: var(--ink);
}

header {
  grid-area: header;
  display: flex;
  align-items: center;
  gap: 0.2rem;
}

.window { grid-area: window }

.controls {
  grid-area: controls;
  display: flex;
  flex-direction: column;
  gap: 0.9rem;
}

h1 {
  margin: 0 auto 0 0;
  font-size: 3rem;
  font-style: italic;
  line-height: 1.05;
}

h1 span {
  display: block;
  font-size: 1.1rem;
  font-style: normal;
  letter-spacing: 0;
  line-height: 1.5;
}

h2 { margin: 0 }

header button {
  width: 2.5rem;
  height: 2.5rem;
  color: var(--ink);
  font-size: 1.2rem;
}

@media (max-width: 52rem) {
  main {
    grid-template: "header" "window" "controls" / minmax(0, 44rem);
    align-content: start;
    gap: 0.35rem;
    padding: 0.2rem 0.4rem 1rem;
  }

  .controls { gap: 0.4rem }
  header { gap: 0 }
  h1 { font-size: 1.7rem }

  h1 span {
    display: inline-block;
    font-size: 0.95rem;
  }
}

/* This is under 320 wide with ordinary text, and more with larger text. Each part wraps there. */
@media (width < 20rem) {
  header { flex-wrap: wrap }
  h1 span { display: block }
}

@media (width < 15rem) {
  h1 { width: 100% }
}
