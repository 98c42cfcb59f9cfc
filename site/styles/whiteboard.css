/* The whiteboard. Its court is as large as the window's height allows. */
.whiteboard {
  --margin: 1rem;
  --padding: 1rem;
  --court-height: calc(100svh - 2 * (var(--margin) + var(--padding)) - 2px);
  --tray-width: min(21rem, 38vw);
  width: calc(min(var(--court-height) * var(--picture-shape), 54rem) + var(--tray-width) + 3 * var(--padding));
  max-width: calc(100vw - 2 * var(--margin));
  max-height: calc(100svh - 2 * var(--margin));
  padding: var(--padding);
}

/* The page behind it stays where it was, and has no scroll bar to lie over the court. */
:root:has(.whiteboard) { overflow: hidden }

.easel {
  display: grid;
  grid-template: repeat(4, auto) 1fr / minmax(0, 1fr) var(--tray-width);
  gap: 0.6rem var(--padding);
}

.easel > * { margin: 0 }
.app .easel > header { flex-wrap: wrap; gap: 0.6rem 0.25rem }
.edits { order: 1; flex: 1 1 100%; display: flex; gap: 0.5rem }
.edits button { flex: auto; min-height: 2.5rem; padding-inline: 0.4rem }

/* In a short window, the court stays in sight while the tray scrolls past it. */
.sketch {
  position: sticky;
  top: 0;
  grid-area: 1 / 1 / -1 / 2;
  align-self: start;
  container-type: inline-size;
  overflow: hidden;
  border-radius: 10px;
  user-select: none;
}

.sketch > svg { display: block; width: 100%; aspect-ratio: var(--picture-shape) }

/* The picture is 960 across, and the floor is 30 in from its sides and its foot. */
.squares { position: absolute; inset: auto 3.125cqw 3.125cqw; display: grid; aspect-ratio: 9 / 7 }
.squares > div { display: flex }
.app .squares button { flex: 1; min-width: 0; height: auto; min-height: 0; padding: 0; border-radius: 14%; outline: none; touch-action: manipulation }
.app .squares [aria-selected="true"] { z-index: 1; box-shadow: 0 0 0 0.6cqw var(--look), 0 0 0 calc(0.6cqw + 2px) var(--ink) }
.app .squares button:focus-visible { outline: 3px solid var(--chalk); outline-offset: calc(0.6cqw + 2px) }
.app .squares .taken { cursor: grab; touch-action: pinch-zoom }
.app .moving .squares button { cursor: grabbing }
.app .moving [aria-selected="true"] { border: 2px dashed var(--ink) }
.ghost-figure { opacity: 0.55 }

.outcome { display: grid; grid-template-columns: 1fr 1fr; gap: 0.5rem }
.outcome button { min-height: 2.75rem }

.verdict {
  grid-column: 1 / -1;
  display: grid;
  place-items: center;
  min-height: 4.25rem;
  margin: 0;
  padding: 0.25rem 0.5rem;
  border: 2px solid var(--edge);
  border-radius: 8px;
  color: var(--look);
  background: var(--black);
  font-size: 1.15rem;
  font-weight: 700;
  line-height: 1.2;
  text-align: center;
  text-wrap: balance;
}

.verdict.good { border-color: currentColor; color: var(--open) }
.advice { align-content: center; min-height: 2.7em; color: var(--dim); font-size: 0.9rem; line-height: 1.35 }
.advice strong { color: var(--look) }
.advice textarea { width: 100%; min-height: 0; margin-top: 0.25rem; resize: none; word-break: break-all }

.tray { display: grid; gap: 0.5rem }
.tray > div { display: grid; grid-template-columns: repeat(3, minmax(0, 1fr)); gap: 0.5rem }
.tray button { position: relative; flex-direction: column; gap: 0.2rem; height: auto; padding: 0.5rem 0; font-size: 0.85rem }
.tray button > svg { width: 1.5rem; height: 1.5rem }
.tray button > .portrait { width: 3.4rem; height: 3.4rem }
.app .tray button[aria-pressed="true"] { border-color: var(--look); color: var(--look); box-shadow: inset 0 0 0 1px var(--look) }
.tray .unavailable { cursor: not-allowed }
.tray .unavailable > * { opacity: 0.4 }
.key-guide { color: var(--dim); font-size: 0.8rem; line-height: 1.35 }

@media (hover: none) {
  .key-guide { display: none }
}

@media (hover: hover) {
  .app .squares button:hover { background: #ffffff50 }
}

/* On a narrow or a short screen, it fills the window, and the picture stops at the rim. */
@media (max-width: 50rem), (max-height: 36rem) {
  .app .whiteboard { --margin: 0px; --padding: 0.5rem; --tray-width: var(--side-width); width: 100vw; height: 100dvh; max-height: none; border: 0; border-radius: 0 }
  .easel { grid-template-columns: minmax(0, calc(var(--court-height) * var(--cropped-shape))) var(--tray-width); justify-content: center; gap: 0.25rem var(--padding) }
  .app .easel > header { container-type: inline-size; flex-wrap: nowrap }

  /* The title fits beside the buttons even in a wide font, when it's nearly 8em long. */
  .app .easel h2 { min-width: 0; overflow: hidden; font-size: clamp(0.8rem, (100cqw - 15.5rem) / 7.7, 1.3rem); text-overflow: ellipsis }
  .edits { order: 0; flex: 1 0 auto; justify-content: end; gap: 0.25rem }
  .edits button { flex: none; min-height: 2.25rem; font-size: 0.8rem }
  .edits svg, .outcome svg, .tray kbd, .key-guide, .sketch :is(.tier, .backboard) { display: none }
  .sketch > svg { aspect-ratio: var(--cropped-shape) }
  .sketch .stands { fill: var(--apron) }
  .outcome { grid-template-columns: 1fr auto auto; gap: 0.25rem }
  .outcome button { height: auto; padding-inline: 0.5rem; font-size: 0.85rem }
  .verdict { grid-column: auto; min-height: 2.75rem; padding: 0.1rem 0.25rem; font-size: 0.85rem }
  .advice { min-height: 1.35em; font-size: 0.82rem }
  .tray { container-type: inline-size }
  .tray, .tray > div { gap: 0.25rem }
  .tray button { flex-direction: row; gap: 0 0.3rem; min-height: 2.5rem; padding: 0.1rem; font-size: 0.8rem }
  .tray button > svg { width: 1.2rem; height: 1.2rem }
  .tray button > .portrait { width: 1.9rem; height: 1.9rem; padding: 1px; border-radius: 6px }

  @container (max-width: 22rem) {
    .app .easel h2 { position: absolute; opacity: 0; pointer-events: none }
    .edits button { flex: auto }
    .tray button { flex-direction: column; padding-top: 0.2rem }
  }
}

/* It's in one column when the game is. The court leaves room for the tray if it can, and always for
   the verdict. */
@media (max-width: 34rem), (max-width: 50rem) and (max-aspect-ratio: 5 / 4) {
  .easel { grid-template: none / minmax(0, 40rem) }
  .sketch { position: relative; grid-area: auto; justify-self: center; width: min(100%, max(22.5rem, (100svh - 16.25rem) * var(--cropped-shape)), (100svh - 6.5rem) * var(--cropped-shape)) }

  @media (max-aspect-ratio: 10 / 17) and (min-height: 40rem), (min-height: 54rem) {
    .easel, .tray, .tray > div { gap: 0.5rem }
    .tray button { flex-direction: column; padding-block: 0.25rem }
  }
}
