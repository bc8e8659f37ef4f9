.bistro {
  display: grid;
  grid-template: "place masthead" auto "place pad" minmax(0, 1fr) / minmax(0, 1fr) 26rem;
  gap: 0.75rem 1.25rem;
  max-width: 110rem;
  height: 100dvh;
  margin-inline: auto;
  padding: 1rem 1.5rem;
}

.masthead {
  grid-area: masthead;
  background: none;
  color: var(--paper);
}

.masthead h1 {
  font-size: 2rem;
  line-height: 1.15;
}

.menu {
  display: flex;
  flex-wrap: wrap;
  align-items: center;
  gap: 0.15rem;
  margin-top: 0.5rem;
}

.menu button {
  color: var(--paper);
  white-space: nowrap;
}

.menu .segmented {
  margin-inline-end: auto;
  background: rgb(0 0 0 / 0.3);
}

.menu .segmented [aria-pressed="true"] {
  background: var(--pasta);
  color: var(--ink);
}

.masthead em {
  color: var(--pasta);
}

/* A tooltip lies over other buttons, and mustn't take a press that's meant for them. */
.tip {
  pointer-events: none;
}
