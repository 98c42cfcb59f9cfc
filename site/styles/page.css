/* The frame of the page. */
body { margin: 0; background: var(--night) }

.app {
  min-height: 100dvh;
  color: var(--chalk);
  background: radial-gradient(120% 70% at 40% 0, #232a55, var(--night) 70%);

  /* The court is as large as the window's height allows. It leaves room for the legend if it can,
     and always for the masthead. */
  --court-limit: calc((100svh - 4rem) * var(--picture-shape));
  --court-width: min(clamp(26rem, (100dvh - 8.75rem) * var(--picture-shape), 62rem), var(--court-limit));
  --side-width: min(21rem, 48vw);
  --gutters: 3.5rem;
}

.masthead, .app > main {
  box-sizing: border-box;
  max-width: calc(var(--court-width) + var(--side-width) + var(--gutters));
  margin: 0 auto;
  padding: 0 1rem;
}

.masthead { display: flex; align-items: center; gap: 0.25rem; height: 3.75rem }

/* The title takes two lines if it has to, and they fit in the masthead's height. */
.masthead h1 {
  margin: 0 auto 0 0;
  color: var(--throw);
  font: italic 800 1.9rem/0.9 var(--font-heading);
  text-transform: uppercase;
  text-wrap: balance;
}

.masthead h1 span { color: var(--look) }
.masthead button { flex: none }
.masthead button[aria-pressed] { color: inherit; background: none }

/* A button has to ask for the game's ordinary look, so that one of Stet's own, such as a notice's
   Dismiss, keeps its colors. */
.ordinary { border: 1px solid var(--edge); background: var(--button) }
:is(.ordinary, .ghost):enabled:hover { background: var(--edge) }

.app > main {
  display: grid;
  grid-template-columns: minmax(0, 1fr) var(--side-width);
  grid-template-rows: auto 1fr;
  gap: 0.75rem 1.5rem;
}

/* It's sticky so that in a short window, the court stays in sight while the bench scrolls past it. */
.stage {
  position: sticky;
  top: 0;
  grid-area: 1 / 1 / 3 / 2;
  align-self: start;
  container-type: inline-size;
  overflow: hidden;
  border-radius: var(--panel-radius);
}

.stage > svg { display: block; width: 100%; user-select: none }
.stage.aiming > svg { cursor: crosshair; touch-action: pinch-zoom }

/* The legend is in two columns, or in one if they'd be too narrow for its words. */
.legend {
  grid-column: 1 / -1;
  display: grid;
  grid-template-columns: repeat(auto-fit, minmax(max(8.5rem, 40%), 1fr));
  justify-content: space-between;
  gap: 0.5rem 1rem;
  margin: 0;
  padding: 0;
}

/* Under the court, it's in a row if the screen is wider than those of phone.css. */
@media (width > 50rem) {
  main > .legend { display: flex; flex-wrap: wrap }
}

.legend li { display: flex; align-items: center; gap: 0.5rem; margin: 0 }
.legend svg { width: 3rem; height: 3rem }
.legend p { margin: 0; color: var(--dim); font-size: 0.82rem; line-height: 1.25 }
.legend strong { display: block; color: var(--chalk) }
