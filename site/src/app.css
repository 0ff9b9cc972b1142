/* The window is as large as it can be without pushing the pots' tags off the screen. */
main {
  display: grid;
  grid-template:
    ". ." 1fr
    "window header" auto
    "window controls" auto
    ". ." 1fr
    / minmax(0, max(30rem, (100dvh - 10.5rem) * 1000 / 792)) 21.5rem;
  justify-content: center;
  column-gap: 1.75rem;
  min-height: 100dvh;
  padding: 0.75rem 1.25rem;
  background: var(--wall);
  color: var(--ink);
}

header { grid-area: header }
.window { grid-area: window }

.controls {
  grid-area: controls;
  display: flex;
  flex-direction: column;
  gap: 0.9rem;
}

h1 {
  margin: 0;
  font-size: 2.6rem;
  font-style: italic;
  line-height: 1.05;
}

h1 span {
  display: block;
  font-size: 1.1rem;
  font-style: normal;
  line-height: 1.5;
}
