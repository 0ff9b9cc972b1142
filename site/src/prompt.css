/* It has room for its longest message, so that the buttons under it stay put. */
.prompt {
  height: 7.1rem;
  padding: 0.55rem 0.75rem;
  overflow: auto;
  border-radius: var(--radius);
  background: var(--paper);
  box-shadow: 0 1px 0 1px #e4d8b4;
  font-size: 0.88rem;
  line-height: 1.45;
}

h2 {
  margin: 0 0 0.25rem;
  font-size: 1.15rem;
}

p { margin: 0 }
