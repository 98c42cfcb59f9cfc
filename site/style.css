@import "stet/look";
@import "./styles/page.css";
@import "./styles/picture.css";
@import "./styles/effects.css";
@import "./styles/bench.css";
@import "./styles/dialogs.css";
@import "./styles/whiteboard.css";
@import "./styles/phone.css";

@palette { color: #f2802b }

:root {
  --night: #0e1122;
  --panel: #1a1e36;
  --button: #252a4a;
  --edge: #30365a;
  --apron: #1d2a63;
  --ink: #191423;
  --chalk: #fff8ea;
  --dim: #a9afd0;
  --ours: #1f62e0;
  --theirs: #d62839;
  --look: #ffd84a;
  --throw: #ff8a33;
  --open: #35dd8b;
  --bright-red: #ff5468;
  --wood: #f0cb96;
  --ball: #f57c1f;
  --flight: #f25c05;

  /* The black of the clock and the verdict, and two veils of it for the page behind a dialog. */
  --black: #05060d;
  --veil: #05060dc0;
  --thin-veil: #05060d60;

  /* The picture's width over its height, as picture/arena.stet draws it, and as it is on a small
     whiteboard, which crops it at the rim. */
  --picture-shape: 960 / 850;
  --cropped-shape: 960 / 780;

  --radius: 10px;
  --panel-radius: 14px;
  --font-heading: "Avenir Next Condensed", "Roboto Condensed", "Arial Narrow", "Liberation Sans Narrow", sans-serif;
}
