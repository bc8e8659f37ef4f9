.place {
  grid-area: place;
  display: grid;
  place-items: center;
  container-type: size;
}

.dish {
  position: relative;
  width: min(100cqw, 112cqh);
  aspect-ratio: 1.12;
}

.dish canvas {
  display: block;
  width: 100%;
  height: 100%;
}

.noodle-end {
  position: absolute;
  aspect-ratio: 1;
  min-height: 0;
  padding: 0;
  translate: -50% -50%;
  border-radius: 50%;
  background: none;
  cursor: grab;
  touch-action: none;
  -webkit-tap-highlight-color: transparent;
}

.noodle-end:focus-visible {
  outline: 3px solid var(--tomato);
  outline-offset: -0.4rem;
}

@media (hover: hover) {
  .noodle-end:hover {
    background: radial-gradient(closest-side, transparent 52%, rgb(242 189 78 / 0.6) 54%, transparent 80%);
  }
}

.slate-cover {
  position: absolute;
  inset: 0 10.7% 0 0;
  display: flex;
  align-items: end;
  justify-content: center;
  width: auto;
  background: none;
}

.slate-cover span {
  padding: 0.45rem 1.1rem;
  border-radius: 2rem;
  background: var(--pasta);
  color: var(--ink);
  box-shadow: 0 3px 10px rgb(0 0 0 / 0.4);
  font-weight: 700;
}
