@import "stet/look";

@palette { color: #b8321a; gray: warm }

:root {
  --cloth: #17332b;
  --paper: #fdf7e9;
  --ink: #33231a;
  --faint-ink: #715d4c;
  --rule: #e4d6ba;
  --pasta: #f2bd4e;
  --tomato: #b8321a;
  --basil: #2c7030;
  --glaze: #2f5d8c;
  --font-heading: "Iowan Old Style", "Palatino Linotype", Palatino, Georgia, "Liberation Serif", serif;
  --radius: 10px;
}

/* The tablecloth is a dark gingham, lit from above the plate. */
body {
  --stripe: rgb(255 255 255 / 0.035) 0 44px, transparent 44px 88px;
  min-height: 100dvh;
  background:
    radial-gradient(circle at 36% 45%, rgb(255 240 190 / 0.14), transparent 60%),
    repeating-linear-gradient(0deg, var(--stripe)),
    repeating-linear-gradient(90deg, var(--stripe)),
    var(--cloth);
}

.bistro {
  display: grid;
  grid-template: "place masthead" auto "place pad" minmax(0, 1fr) / minmax(0, 1fr) 26rem;
  gap: 0.75rem 1.25rem;
  max-width: 100rem;
  height: 100dvh;
  margin-inline: auto;
  padding: 1rem 1.5rem;
}

.masthead {
  grid-area: masthead;
  color: var(--paper);
}

.masthead h1 {
  font-size: 2rem;
  line-height: 1.15;
}

.masthead em {
  color: var(--pasta);
}

.place {
  grid-area: place;
  display: grid;
  place-items: center;
  container-type: size;
}

.dish {
  position: relative;
  width: min(100cqw, 112cqh);
  aspect-ratio: 1.12;
}

.dish canvas {
  display: block;
  width: 100%;
  height: 100%;
}
