/* A wide screen has room for each test on one line, so that more of them show. */
@media (min-width: 80rem) and (min-aspect-ratio: 1.75) {
  .bistro {
    grid-template-columns: minmax(0, 1fr) 36rem;
  }

  .remark {
    min-height: 5.2rem;
  }

  :is(.entry, .miss) {
    grid-template-columns: 1.5rem 1fr 9.2rem;
    padding-block: 0.3rem;
  }

  :is(.entry, .miss) .pairs {
    grid-template-columns: repeat(8, 1fr);
    gap: 4px;
  }

  :is(.entry, .miss) .outcome {
    display: flex;
    flex-direction: row-reverse;
    align-items: baseline;
    justify-content: space-between;
  }
}

/* On a narrow screen everything is in one column, and the page scrolls in place of the notebook. */
@media (max-width: 52rem) {
  .bistro {
    grid-template: "masthead" "place" "pad" 1fr / minmax(0, 1fr);
    gap: 0.4rem;
    max-width: 38rem;
    height: auto;
    min-height: 100dvh;
    padding: 0.6rem 0.5rem;
  }

  .masthead {
    padding-inline: 0.25rem;
  }

  .masthead h1 {
    font-size: 1.6rem;
  }

  .place {
    container-type: inline-size;
  }

  .dish {
    width: min(100cqw, 105dvh);
  }

  .slate-cover span {
    padding: 0.15rem 0.8rem;
    translate: 0 0.3rem;
  }

  .pad {
    gap: 0.6rem;
    padding: 0.8rem 0.9rem;
    overflow: visible;
  }

  .remark {
    min-height: 6.2rem;
  }

  .remark h2 {
    margin-bottom: 0.1rem;
    font-size: 1.2rem;
    line-height: 1.8rem;
  }

  .remark h2 strong {
    font-size: 1.6rem;
  }

  .remark p {
    font-size: 0.875rem;
    line-height: 1.35;
  }

  .moves button {
    padding-inline: 0.4rem;
    font-size: 0.95rem;
  }
}

/* A phone has no room for the whole menu in one row, at a size that a finger can hit. So its icons go
   beside the title, and the portions have a row of their own. */
@media (max-width: 26rem) {
  .masthead {
    display: grid;
    grid-template-columns: minmax(0, 1fr) repeat(3, auto);
    align-items: center;
    gap: 0.15rem;
  }

  .masthead h1 {
    font-size: 1.25rem;
    line-height: 1.05;
    text-wrap: balance;
  }

  .menu {
    display: contents;
  }

  .menu .segmented {
    grid-area: 2 / 1 / auto / -1;
    width: 100%;
  }

  .menu .segmented button {
    flex: 1;
  }
}

/* Beside "Put away", a small phone has no room for "merge of test 12" on one line. */
@media (max-width: 25rem) {
  :is(.entry, .miss) {
    grid-template-columns: 1.5rem 1fr 3.4rem;
  }

  :is(.entry, .miss) small {
    line-height: 1.1;
    white-space: normal;
  }
}

/* The smallest phones give up the icons in the main buttons, and some spacing. */
@media (max-width: 22rem) {
  .moves svg {
    display: none;
  }

  :is(.entry, .miss) {
    grid-template-columns: 1rem 1fr 3.2rem;
    gap: 0.2rem;
  }
}
