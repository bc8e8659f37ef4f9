.pad {
  grid-area: pad;
  display: flex;
  flex-direction: column;
  gap: 0.9rem;
  min-height: 0;
  padding: 1.1rem 1.25rem;
  overflow-y: auto;
  border-radius: 14px;
  background: var(--paper);
  color: var(--ink);
  box-shadow: 0 12px 32px rgb(0 0 0 / 0.4);
}

.pad header {
  display: flex;
  align-items: center;
  min-height: 2rem;
}

.pad header h2 {
  margin: 0 auto 0 0;
  color: var(--faint-ink);
  font: 700 0.75rem var(--font-sans);
  letter-spacing: 0.09em;
  text-transform: uppercase;
  white-space: nowrap;
}

.chips {
  display: grid;
  grid-template-columns: repeat(4, 1fr);
  grid-auto-rows: 2.1rem;
  gap: 0.35rem;
}

.chip,
.rest {
  display: flex;
  align-items: center;
  justify-content: center;
  gap: 0.3rem;
  min-height: 0;
  padding: 0;
  border: 1px solid #d9c494;
  border-radius: 2rem;
  background: #fdeec2;
  color: inherit;
  box-shadow: none;
  font-weight: 600;
  font-variant-numeric: tabular-nums;
  white-space: nowrap;
}

.chip > svg {
  width: 0.8rem;
  height: 0.8rem;
  opacity: 0.4;
  rotate: 35deg;
  transition: rotate 0.15s;
}

.chip[aria-pressed="true"] {
  border-color: var(--basil);
  background: var(--basil);
  color: white;
}

.chip[aria-pressed="true"] > svg {
  opacity: 1;
  rotate: 0deg;
}

.chip:has(.stamp) {
  --square: 1.15rem;
  position: relative;
}

/* On a phone the number fills its end of the chip, so the mark goes at the pin's end. */
.chip .stamp {
  position: absolute;
  inset: -0.3rem auto auto -0.2rem;
  box-shadow: 0 0 0 1px var(--paper);
}

.rest {
  border: 1px dashed var(--faint-ink);
  background: none;
  font-size: 0.8rem;
}

/* The remark keeps its height, so that the buttons below it stay under the pointer. */
.remark {
  flex: none;
  min-height: 7.6rem;
}

.remark h2 {
  margin-bottom: 0.3rem;
  font-size: 1.45rem;
  line-height: 2.1rem;
}

.remark h2 strong {
  color: var(--tomato);
  font-size: 2rem;
  line-height: 1;
}

.remark p {
  line-height: 1.45;
}

.aside {
  color: var(--tomato);
  font-style: normal;
}

.forecast {
  color: var(--basil);
  font-weight: 600;
}

.pair {
  white-space: nowrap;
}

/* The columns are fixed, so that a double click on a winning naming can't order another dish. */
.moves {
  display: grid;
  grid-template-columns: 5fr 6fr;
  gap: 0.5rem;
}

.moves button {
  min-height: 2.8rem;
  font-size: 1rem;
  font-weight: 600;
}

.moves button:not(.primary) {
  border: 1px solid #d9b565;
  background: #f8dc9a;
  color: var(--ink);
}

.chef {
  display: grid;
  grid-template-columns: minmax(0, 1fr) auto;
  align-items: center;
  gap: 0.2rem 0.75rem;
}

/* It's below the button, so that the button stays under the pointer when it goes. */
#hint-cost {
  grid-column: 1 / -1;
  margin-bottom: -0.4rem;
  color: var(--faint-ink);
  font-size: 0.8rem;
  line-height: 1.2;
  text-align: end;
}

.possibilities {
  font-variant-numeric: tabular-nums;
}

.bar {
  height: 0.45rem;
  margin-top: 0.2rem;
  overflow: hidden;
  border-radius: 1rem;
  background: var(--rule);
}

.bar div {
  height: 100%;
  border-radius: inherit;
  background: var(--basil);
  transition: width 0.6s;
}
