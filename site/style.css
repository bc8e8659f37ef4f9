@import "stet/look";

@palette { color: #b8321a; gray: warm }

:root {
  --cloth: #17332b;
  --paper: #fdf7e9;
  --ink: #33231a;
  --faint-ink: #715d4c;
  --rule: #e4d6ba;
  --pasta: #f2bd4e;
  --tomato: #b8321a;
  --basil: #2c7030;
  --glaze: #2f5d8c;
  --font-heading: "Iowan Old Style", "Palatino Linotype", Palatino, Georgia, "Liberation Serif", serif;
  --radius: 10px;
}

html {
  background: var(--cloth);
}

/* The tablecloth is a dark gingham, lit from above the plate. */
body {
  --stripe: rgb(255 255 255 / 0.035) 0 44px, transparent 44px 88px;
  min-height: 100dvh;
  background:
    radial-gradient(circle at 36% 45%, rgb(255 240 190 / 0.14), transparent 60%),
    repeating-linear-gradient(0deg, var(--stripe)),
    repeating-linear-gradient(90deg, var(--stripe)),
    var(--cloth);
}

.bistro {
  display: grid;
  grid-template: "place masthead" auto "place pad" minmax(0, 1fr) / minmax(0, 1fr) 26rem;
  gap: 0.75rem 1.25rem;
  max-width: 100rem;
  height: 100dvh;
  margin-inline: auto;
  padding: 1rem 1.5rem;
}

.masthead {
  grid-area: masthead;
  background: none;
  color: var(--paper);
}

.masthead h1 {
  font-size: 2rem;
  line-height: 1.15;
}

.menu {
  display: flex;
  align-items: center;
  gap: 0.15rem;
  margin-top: 0.5rem;
}

.menu button {
  color: var(--paper);
  white-space: nowrap;
}

.menu .segmented {
  margin-inline-end: auto;
  background: rgb(0 0 0 / 0.3);
}

.menu .segmented [aria-pressed="true"] {
  background: var(--pasta);
  color: var(--ink);
}

.masthead em {
  color: var(--pasta);
}

.place {
  grid-area: place;
  display: grid;
  place-items: center;
  container-type: size;
}

.dish {
  position: relative;
  width: min(100cqw, 112cqh);
  aspect-ratio: 1.12;
}

.dish canvas {
  display: block;
  width: 100%;
  height: 100%;
}

.noodle-end {
  position: absolute;
  aspect-ratio: 1;
  min-height: 0;
  padding: 0;
  translate: -50% -50%;
  border-radius: 50%;
  background: none;
  cursor: grab;
  touch-action: none;
  -webkit-tap-highlight-color: transparent;
}

.noodle-end:focus-visible {
  outline: 3px solid var(--tomato);
  outline-offset: -0.9rem;
}

@media (hover: hover) {
  .noodle-end:hover {
    background: radial-gradient(closest-side, transparent 52%, rgb(242 189 78 / 0.6) 54%, transparent 80%);
  }
}

.slate-cover {
  position: absolute;
  inset: 0 10.7% 0 0;
  display: flex;
  align-items: end;
  justify-content: center;
  width: auto;
  background: none;
}

.slate-cover span {
  padding: 0.45rem 1.1rem;
  border-radius: 2rem;
  background: var(--pasta);
  color: var(--ink);
  box-shadow: 0 3px 10px rgb(0 0 0 / 0.4);
  font-weight: 700;
}

.pad {
  grid-area: pad;
  display: flex;
  flex-direction: column;
  gap: 0.9rem;
  min-height: 0;
  padding: 1.1rem 1.25rem;
  overflow-y: auto;
  border-radius: 14px;
  background: var(--paper);
  color: var(--ink);
  box-shadow: 0 12px 32px rgb(0 0 0 / 0.4);
}

.pad header {
  display: flex;
  align-items: center;
  min-height: 2rem;
}

.pad header h2 {
  margin: 0 auto 0 0;
  color: var(--faint-ink);
  font: 700 0.75rem var(--font-sans);
  letter-spacing: 0.09em;
  text-transform: uppercase;
}

.chips {
  display: grid;
  grid-template-columns: repeat(4, 1fr);
  grid-auto-rows: 2.1rem;
  gap: 0.35rem;
}

.chip,
.rest {
  display: flex;
  align-items: center;
  justify-content: center;
  gap: 0.3rem;
  min-height: 0;
  padding: 0;
  border: 1px solid #d9c494;
  border-radius: 2rem;
  background: #fdeec2;
  color: inherit;
  box-shadow: none;
  font-weight: 600;
  font-variant-numeric: tabular-nums;
  white-space: nowrap;
}

.chip svg {
  width: 0.8rem;
  height: 0.8rem;
  opacity: 0.4;
  rotate: 35deg;
  transition: rotate 0.15s;
}

.chip[aria-pressed="true"] {
  border-color: var(--basil);
  background: var(--basil);
  color: white;
}

.chip[aria-pressed="true"] svg {
  opacity: 1;
  rotate: 0deg;
}

.rest {
  border: 1px dashed var(--faint-ink);
  background: none;
  font-size: 0.8rem;
}

/* The remark keeps its height, so that the buttons below it stay under the pointer. */
.remark {
  flex: none;
  min-height: 7.6rem;
}

.remark h2 {
  margin-bottom: 0.3rem;
  font-size: 1.45rem;
  line-height: 2.1rem;
}

.remark h2 strong {
  color: var(--tomato);
  font-size: 2rem;
  line-height: 1;
}

.remark p {
  line-height: 1.45;
}

.pair {
  white-space: nowrap;
}

.moves {
  display: flex;
  gap: 0.5rem;
}

.moves button {
  flex: auto;
  min-height: 2.8rem;
  font-size: 1rem;
  font-weight: 600;
}

.moves button:not(.primary) {
  border: 1px solid #d9b565;
  background: #f8dc9a;
  color: var(--ink);
}

.chef {
  display: flex;
  align-items: center;
  gap: 0.75rem;
}

.possibilities {
  flex: 1;
  font-variant-numeric: tabular-nums;
}

.possibilities.counting p {
  opacity: 0.35;
}

.bar {
  height: 0.45rem;
  margin-top: 0.2rem;
  overflow: hidden;
  border-radius: 1rem;
  background: var(--rule);
}

.bar div {
  height: 100%;
  border-radius: inherit;
  background: var(--basil);
  transition: width 0.6s;
}

.notebook {
  display: flex;
  flex: 1;
  flex-direction: column;
  min-height: 9rem;
}

.notebook .turns {
  color: var(--faint-ink);
  font-size: 0.85rem;
}

.notebook .blank {
  padding: 1.5rem 1rem;
  border-top: 1px solid var(--rule);
  color: var(--faint-ink);
  font-style: italic;
  text-align: center;
}

.notebook ol {
  margin: 0 -0.5rem;
  padding: 0;
  overflow-y: auto;
  list-style: none;
  scrollbar-width: thin;
}

.notebook li {
  margin: 0;
  border-top: 1px solid var(--rule);
}

.entry {
  display: grid;
  grid-template-columns: 1.5rem 1fr 6.2rem;
  align-items: center;
  gap: 0.4rem;
  width: 100%;
  padding: 0.4rem 0.5rem;
  border-radius: 0;
  font-variant-numeric: tabular-nums;
}

.entry:hover,
.entry[aria-current="true"] {
  background: #f8ebc8;
}

.entry[aria-current="true"] {
  box-shadow: inset 3px 0 var(--tomato);
}

.entry.evidence {
  outline: 2px solid var(--tomato);
  outline-offset: -2px;
}

.entry .ordinal {
  color: var(--faint-ink);
  font-weight: 700;
  text-align: center;
}

.entry .pairs {
  display: grid;
  grid-template-columns: repeat(4, 1fr);
  gap: 2px;
  font-size: 0.8rem;
  text-align: center;
}

.entry .changed {
  border-radius: 1rem;
  background: #f5cf7a;
  font-weight: 600;
}

.entry .outcome {
  display: grid;
  text-align: end;
}

.entry .count {
  font-weight: 700;
}

.entry small {
  color: var(--faint-ink);
  font-size: 0.75rem;
  white-space: nowrap;
}

.help {
  width: min(40rem, 100vw - 1.5rem);
  max-width: none;
  background: var(--paper);
  color: var(--ink);
}

.help h2 {
  outline: none;
  font-size: 1.6rem;
}

.help footer {
  display: flex;
  flex-wrap: wrap;
  justify-content: end;
  gap: 0.5rem;
}

.swaps {
  display: grid;
  grid-template-columns: repeat(3, 1fr);
  gap: 0.75rem;
}

.swaps figure {
  margin: 0;
}

.swaps svg {
  width: 100%;
  border-radius: var(--radius);
  background: #2c2437;
  fill: none;
  stroke-linecap: round;
}

.swaps .noodles {
  stroke: var(--pasta);
  stroke-width: 5;
}

.swaps .pinches {
  stroke: #fffaf0;
  stroke-width: 2.5;
}

.swaps b {
  display: block;
  color: var(--ink);
}

/* On a narrow screen everything is in one column, and the page scrolls in place of the notebook. */
@media (max-width: 52rem) {
  .bistro {
    grid-template: "masthead" "place" "pad" 1fr / minmax(0, 1fr);
    gap: 0.4rem;
    max-width: 38rem;
    height: auto;
    min-height: 100dvh;
    padding: 0.6rem 0.5rem;
  }

  .masthead {
    padding-inline: 0.25rem;
  }

  .masthead h1 {
    font-size: 1.6rem;
  }

  .place {
    container-type: inline-size;
  }

  .dish {
    width: min(100cqw, 105dvh);
  }

  .noodle-end:focus-visible {
    outline-offset: -0.4rem;
  }

  .slate-cover span {
    padding: 0.15rem 0.8rem;
    translate: 0 0.3rem;
  }

  .pad {
    gap: 0.6rem;
    padding: 0.8rem 0.9rem;
    overflow: visible;
  }

  .remark {
    min-height: 6.2rem;
  }

  .remark h2 {
    margin-bottom: 0.1rem;
    font-size: 1.2rem;
    line-height: 1.8rem;
  }

  .remark h2 strong {
    font-size: 1.6rem;
  }

  .remark p {
    font-size: 0.875rem;
    line-height: 1.35;
  }

  .moves button {
    padding-inline: 0.4rem;
    font-size: 0.95rem;
  }
}
