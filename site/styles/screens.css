/* Every layout is here, from the largest screen to the smallest. The other sheets style the page
   with the dish beside the pad, and each layout changes that. Several may apply at once, and the
   sizes are in pixels, at 16 to the rem. site/src/screens.tests tries each.

   Layout           The screen is                         What changes
   wide             from 1280 across, and 7:4 or wider    Each test is on one line.
   large            from 1200 across and 608 high         The napkin lies beside the plate.
   middling         over 832 across, but not large        The pad scrolls as a whole.
   narrow           up to 832 across                      Everything is in one column.
   banded           up to 544, or 833 to 1199 with touch  The napkin is in two bands.
   phone            up to 416 across                      The menu has two rows.
   small phone      up to 400 across                      A test's summary wraps.
   smallest phone   up to 352 across                      The main buttons have no icons. */

/* A wide screen has room for each test on one line, so that more of them show. */
@media (min-width: 80rem) and (min-aspect-ratio: 1.75) {
  .bistro {
    grid-template-columns: minmax(0, 1fr) 36rem;
  }

  .remark {
    min-height: 5.2rem;
  }

  .notebook-row {
    grid-template-columns: 1.5rem 1fr 9.2rem;
    padding-block: 0.3rem;
  }

  .notebook-row .pairs {
    grid-template-columns: repeat(8, 1fr);
    gap: 4px;
  }

  .notebook-row .outcome {
    display: flex;
    flex-direction: row-reverse;
    align-items: baseline;
    justify-content: space-between;
  }
}

/* On a large screen, the napkin leaves the pad and lies folded in the corner below the plate. Both
   are measured in hundredths of the largest square that fits there, so they never overlap. */
@media (min-width: 75rem) and (min-height: 38rem) {
  .bistro {
    position: relative;
  }

  .place .dish {
    width: 87cqmin;
    translate: 7.5cqmin -11.5cqmin;
  }

  .napkin {
    position: absolute;
    grid-area: place;
    inset: 0;
    container-type: size;
    pointer-events: none;
  }

  .napkin > * {
    pointer-events: auto;
  }

  .napkin .chart {
    --square: calc(53.2cqmin / (var(--columns) + 1));
    position: absolute;
    bottom: calc(50% - 50cqmin);
    left: calc(50% - 51.5cqmin);
    justify-content: start;
    width: 56.5cqmin;
    height: 56.5cqmin;
    margin: 0;
    padding: 0 0 1cqmin 0.2cqmin;
    border: double var(--stitch);
    border-width: 0 0 4px 4px;
    clip-path: polygon(0 0, 7% 0, 100% 93%, 100% 100%, 0 100%);
  }

  .napkin > :not(.chart) {
    position: absolute;
    inset: calc(50% + 28cqmin) calc(50% - 50cqmin) auto calc(50% + 7cqmin);
    margin: 0;
    padding: 0;
    background: none;
    color: var(--paper);
  }

  .pad .napkin h2 {
    color: var(--pasta);
  }

  .napkin > .legend {
    margin-top: 1.9rem;
  }

  .napkin > .reason {
    margin-top: 3.6rem;
  }
}

/* On a middling screen, the napkin and the notebook scroll with the pad, under its padding. */
@media (52rem < width < 75rem), (52rem < width) and (height < 38rem) {
  .reason.told {
    bottom: calc(var(--toast-room) - 1.1rem);
  }

  .notebook {
    min-height: 18rem;
  }
}

/* On a narrow screen everything is in one column, and the page scrolls in place of the notebook. */
@media (max-width: 52rem) {
  .bistro {
    grid-template: "masthead" "place" "pad" 1fr / minmax(0, 1fr);
    gap: 0.4rem;
    max-width: 38rem;
    height: auto;
    min-height: 100dvh;
    padding: 0.6rem 0.5rem;
  }

  .masthead {
    padding-inline: 0.25rem;
  }

  .masthead h1 {
    font-size: 1.6rem;
  }

  .place {
    container-type: inline-size;
  }

  .dish {
    width: min(100cqw, 105dvh);
  }

  .slate-cover span {
    padding: 0.15rem 0.8rem;
    translate: 0 0.3rem;
  }

  .pad {
    gap: 0.6rem;
    padding: 0.8rem 0.9rem;
    overflow: visible;
  }

  .remark {
    min-height: 6.2rem;
  }

  .remark h2 {
    margin-bottom: 0.1rem;
    font-size: 1.2rem;
    line-height: 1.8rem;
  }

  .remark h2 strong {
    font-size: 1.6rem;
  }

  .remark p {
    font-size: 0.875rem;
    line-height: 1.35;
  }

  .moves button {
    padding-inline: 0.4rem;
    font-size: 0.95rem;
  }
}

/* The napkin is banded where sixteen columns would be too fine for a finger. */
@media (max-width: 34rem), (pointer: coarse) and (52rem < width < 75rem) {
  .napkin-dinner {
    --columns: 9;
  }

  .chart {
    display: grid;
  }

  .band + .band .row-number {
    display: grid;
  }

  .band .foot {
    display: flex;
  }
}

/* A phone has no room for the whole menu in one row, at a size that a finger can hit. So its icons go
   beside the title, and the portions have a row of their own. */
@media (max-width: 26rem) {
  .masthead {
    display: grid;
    grid-template-columns: minmax(0, 1fr) repeat(3, auto);
    align-items: center;
    gap: 0.15rem;
  }

  .masthead h1 {
    font-size: 1.25rem;
    line-height: 1.05;
    text-wrap: balance;
  }

  .menu {
    display: contents;
  }

  .menu .segmented {
    grid-area: 2 / 1 / auto / -1;
    width: 100%;
  }

  .menu .segmented button {
    flex: 1;
  }
}

/* Beside "Put away", a small phone has no room for "merge of test 12" on one line. */
@media (max-width: 25rem) {
  .notebook-row {
    grid-template-columns: 1.5rem 1fr 3.4rem;
  }

  .notebook-row small {
    line-height: 1.1;
    white-space: normal;
  }
}

/* The smallest phones give up the icons in the main buttons, and some spacing. */
@media (max-width: 22rem) {
  .moves svg {
    display: none;
  }

  .notebook-row {
    grid-template-columns: 1rem 1fr 3.2rem;
    gap: 0.2rem;
  }
}
