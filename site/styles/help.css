.help {
  width: min(40rem, 100vw - 1.5rem);
  max-width: none;
  background: var(--paper);
  color: var(--ink);
}

.help h2 {
  outline: none;
  font-size: 1.6rem;
}

.help footer {
  display: flex;
  flex-wrap: wrap;
  justify-content: end;
  gap: 0.5rem;
}

.swaps {
  display: grid;
  grid-template-columns: repeat(3, 1fr);
  gap: 0.75rem;
}

.swaps figure {
  margin: 0;
}

.swaps svg {
  width: 100%;
  border-radius: var(--radius);
  background: #2c2437;
  fill: none;
  stroke-linecap: round;
}

.swaps .noodles {
  stroke: var(--pasta);
  stroke-width: 5;
}

.swaps .pinches {
  stroke: #fffaf0;
  stroke-width: 2.5;
}

.swaps b {
  display: block;
  color: var(--ink);
}
