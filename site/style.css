@import "stet/look";
@import "./styles/page.css";
@import "./styles/picture.css";
@import "./styles/effects.css";
@import "./styles/bench.css";
@import "./styles/dialogs.css";
@import "./styles/whiteboard.css";
@import "./styles/phone.css";

@palette { color: #f2802b }

:root {
  --night: #0e1122;
  --panel: #1a1e36;
  --edge: #30365a;
  --apron: #1d2a63;
  --ink: #191423;
  --chalk: #fff8ea;
  --dim: #a9afd0;
  --ours: #1f62e0;
  --theirs: #d62839;
  --look: #ffd84a;
  --throw: #ff8a33;
  --open: #35dd8b;
  --radius: 10px;
  --font-heading: "Avenir Next Condensed", "Roboto Condensed", "Arial Narrow", "Liberation Sans Narrow", sans-serif;
}
