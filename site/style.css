@import "stet/look";
@import "./styles/frame.css";
@import "./styles/dish.css";
@import "./styles/pad.css";
@import "./styles/notebook.css";
@import "./styles/napkin.css";
@import "./styles/help.css";
@import "./styles/screens.css";

@palette { color: #b8321a; gray: warm }

:root {
  --cloth: #17332b;
  --paper: #fdf7e9;
  --ink: #33231a;
  --faint-ink: #715d4c;
  --rule: #e4d6ba;
  --pasta: #f2bd4e;
  --tomato: #b8321a;
  --basil: #2c7030;
  --font-heading: "Iowan Old Style", "Palatino Linotype", Palatino, Georgia, "Liberation Serif", serif;
  --radius: 10px;
}

html {
  background: var(--cloth);
}

/* The tablecloth is a dark gingham, lit from above the plate. */
body {
  --stripe: rgb(255 255 255 / 0.035) 0 44px, transparent 44px 88px;
  min-height: 100dvh;
  background:
    radial-gradient(circle at 36% 45%, rgb(255 240 190 / 0.14), transparent 60%),
    repeating-linear-gradient(0deg, var(--stripe)),
    repeating-linear-gradient(90deg, var(--stripe)),
    var(--cloth);
}
