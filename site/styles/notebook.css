.notebook {
  --put-away-width: 2.25rem;
  display: flex;
  flex: 1;
  flex-direction: column;
  min-height: 9rem;
}

.notebook .turns {
  color: var(--faint-ink);
  font-size: 0.85rem;
  text-align: end;
}

.notebook .par {
  margin-inline-start: 0.5rem;
  padding-inline: 0.5rem;
  border: 1px solid var(--rule);
  border-radius: 1rem;
  font-size: 0.8rem;
  font-weight: 600;
  white-space: nowrap;
}

.notebook .blank {
  padding: 1.5rem 1rem;
  border-top: 1px solid var(--rule);
  color: var(--faint-ink);
  font-style: italic;
  text-align: center;
}

/* The list clips what's outside it, so the padding is room for the focus ring. --ring-width is
   ring_width in scrolling.stet. */
.notebook ol {
  margin: calc(-1 * var(--ring-width)) calc(-0.5rem - var(--ring-width));
  padding: var(--ring-width);
  scroll-padding: var(--ring-width);
  overflow-y: auto;
  list-style: none;
  scrollbar-width: thin;
}

.notebook ol :focus-visible {
  outline-width: calc(var(--ring-width) / 2);
  outline-offset: calc(var(--ring-width) / 2);
}

.notebook li {
  margin: 0;
  border-top: 1px solid var(--rule);
}

.notebook .test {
  display: flex;
}

.test .entry {
  flex: 1;
}

.put-away {
  flex: none;
  width: var(--put-away-width);
  min-height: 0;
  padding: 0;
  color: var(--faint-ink);
  font-size: 0.75rem;
  line-height: 1.1;
  white-space: normal;
  touch-action: manipulation;
}

/* A wrong naming has no such button, but keeps its columns in line with the tests'. */
.notebook:has(.put-away) .miss {
  padding-inline-end: calc(0.5rem + var(--put-away-width));
}

.notebook footer:has(button) {
  display: flex;
  align-items: center;
  gap: 0.6rem;
  margin: var(--ring-width) -0.5rem -0.5rem;
  padding: 0.3rem 0.5rem 0;
  border-top: 1px solid var(--rule);
  color: var(--faint-ink);
  font-size: 0.85rem;
}

/* A row is a test's .entry or a wrong naming's .miss, and their columns line up. */
.notebook-row {
  display: grid;
  grid-template-columns: 1.5rem 1fr 6.2rem;
  align-items: center;
  gap: 0.4rem;
  width: 100%;
  padding: 0.4rem 0.5rem;
  border-radius: 0;
  font-variant-numeric: tabular-nums;
}

.entry:hover,
.entry[aria-current="true"] {
  background: #f8ebc8;
}

.entry[aria-current="true"] {
  box-shadow: inset 3px 0 var(--tomato);
}

.entry.evidence {
  box-shadow: inset 0 0 0 2px var(--tomato);
}

.entry:focus-visible {
  position: relative;
  outline-color: var(--ink);
}

.notebook-row .margin {
  display: flex;
  flex-direction: column;
  align-items: center;
  color: var(--faint-ink);
  font-weight: 700;
  line-height: 1.15;
}

.entry .free {
  color: var(--basil);
  font-size: 0.75rem;
  white-space: nowrap;
}

.notebook-row .pairs {
  display: grid;
  grid-template-columns: repeat(4, 1fr);
  gap: 2px;
  font-size: 0.8rem;
  text-align: center;
  white-space: nowrap;
}

.entry .changed {
  border-radius: 1rem;
  background: #f5cf7a;
  font-weight: 600;
}

.notebook-row .outcome {
  display: grid;
  text-align: end;
}

.entry .count {
  white-space: nowrap;
  font-weight: 700;
}

.notebook-row small {
  color: var(--faint-ink);
  font-size: 0.75rem;
  white-space: nowrap;
}

.miss small {
  color: var(--tomato);
  font-weight: 700;
}
