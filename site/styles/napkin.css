.napkin {
  --linen: #fffefb;
  --stitch: #2f5d8c;
  flex: none;
  container-type: inline-size;
}

/* These count the column of numbers too. */
.napkin-practice { --columns: 6 }
.napkin-lunch { --columns: 10 }
.napkin-dinner { --columns: 16 }

.legend,
.legend li {
  display: flex;
  align-items: center;
  gap: 0.3rem;
  margin: 0;
  padding: 0;
  font-size: 0.8rem;
  white-space: nowrap;
}

.legend {
  --square: 1.25rem;
  gap: 0.8rem;
}

.chart {
  --square: min(2.5rem, (100cqw + 0.5rem) / var(--columns));
  display: flex;
  align-items: end;
  justify-content: center;
  margin: 0.5rem -0.5rem 0;
  padding-block: 0.25rem 0.6rem;
  border-block: 4px double var(--stitch);
  background: var(--linen);
}

.band + .band .row-number,
.band .foot {
  display: none;
}

.squares {
  display: flex;
}

.squares > * {
  display: grid;
  flex: none;
  place-content: center;
  width: var(--square);
  height: var(--square);
  color: var(--stitch);
  font-size: clamp(0.7rem, 0.45 * var(--square), 1.1rem);
  font-weight: 700;
}

.square {
  min-height: 0;
  padding: 0;
  border: 1px solid #c9d3de;
  border-radius: 0;
  scroll-margin-bottom: calc(6rem + var(--toast-room));
  touch-action: manipulation;
}

.square:hover,
.square[aria-current="true"] {
  outline: 2px solid var(--pasta);
  outline-offset: -2px;
}

.square:focus-visible {
  outline: 3px solid var(--tomato);
  outline-offset: -2px;
}

.stamp {
  display: grid;
  place-items: center;
  width: calc(var(--square) - 2px);
  height: calc(var(--square) - 2px);
  background: #dde6f0;
  color: #234a73;
}

.stamp.sure {
  border-radius: 50%;
  background: var(--basil);
  color: white;
}

.stamp svg {
  width: calc(0.66 * var(--square));
  height: calc(0.66 * var(--square));
  stroke-width: 3;
}

.scribble {
  display: grid;
  place-content: center;
  width: calc(var(--square) - 2px);
  height: calc(var(--square) - 2px);
  font: italic 400 calc(0.56 * var(--square)) / 1 var(--font-heading);
  rotate: -12deg;
}

.square .scribble {
  color: #55524e;
}

.scribble.yes {
  border: 1px dashed;
  border-radius: 50%;
}

.reason {
  min-height: 4.4rem;
  padding-block: 0.4rem;
  background: var(--paper);
  font-size: 0.875rem;
  line-height: 1.35;
}

/* The chart may be taller than the screen, and a reason has to be seen from any square. It stays
   above any toasts, since a warning doesn't go by itself. */
.reason.told {
  position: sticky;
  bottom: var(--toast-room);
  margin-inline: -0.5rem;
  padding-inline: 0.5rem;
}
