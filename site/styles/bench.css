/* The scoreboard. */
.scoreboard {
  display: grid;
  grid-template-columns: 1fr auto;
  align-items: center;
  gap: 0.6rem 0.75rem;
  padding: 0.9rem 1rem;
  border-radius: var(--panel-radius);
  background: var(--panel);
}

.scoreboard p, .scoreboard h2 { margin: 0 }
.scoreboard h2 { font: 800 1.6rem/1.1 var(--font-heading); text-transform: uppercase }
.eyebrow { color: var(--dim); font-size: 0.8rem; font-weight: 600 }
.tip { grid-column: 1 / -1; font-size: 0.92rem; line-height: 1.4; color: #dfe2f5 }

.clock {
  display: grid;
  width: 4.9rem;
  padding: 0.35rem 0;
  border: 2px solid var(--edge);
  border-radius: 8px;
  color: var(--look);
  background: var(--black);
  text-align: center;
}

.clock strong { font: 700 2.4rem/1 ui-monospace, monospace; text-shadow: 0 0 14px currentColor }
.clock span { color: var(--dim); font-size: 0.7rem }
.clock.low { color: var(--bright-red) }

/* The coach and the controls. */
.bench { display: flex; flex-direction: column; gap: 0.75rem }
.coach { display: grid; align-items: center; min-height: 2.8em; margin: 0; font-weight: 600; line-height: 1.35 }
.coach.alarm { color: var(--look) }
.look { --tone: var(--look) }
.throw { --tone: var(--throw) }
.pads { display: grid; grid-template-columns: 1fr 1fr; gap: 1rem }

.pad {
  display: grid;
  grid-template-columns: repeat(3, 1fr);
  gap: 4px;
  min-width: 0;
  margin: 0;
  padding: 0;
  border: 0;
  color: var(--dim);
}

.pad.current { color: var(--tone) }
.pad legend { margin: 0 0 0.3rem; color: inherit; font: 800 1.1rem var(--font-heading); text-transform: uppercase }
.pad > svg { grid-area: 2 / 2; place-self: center; width: 1.6rem; height: 1.6rem }

.pad button {
  position: relative;
  height: 3rem;
  min-width: 0;
  padding: 0;
  border: 1px solid var(--edge);
  color: var(--tone);
  background: var(--panel);
}

.pad button span { display: grid }
.pad kbd, .tray kbd { all: unset; position: absolute; right: 4px; bottom: 1px; font: 700 0.68rem ui-monospace, monospace; opacity: 0.7 }
.pad button svg { width: 1.4rem; height: 1.4rem; stroke-width: 2.6 }
.pad.current button:not(.unavailable) { border-color: color-mix(in srgb, var(--tone) 55%, var(--panel)) }
.pad button.unavailable { color: #596089; background: none; cursor: not-allowed }
.pad button[aria-pressed="true"] { color: var(--ink); background: var(--tone) }

@media (hover: none) {
  .pad kbd, .tray kbd { display: none }
}

@media (hover: hover) {
  .pad button:not(.unavailable):hover { color: var(--ink); background: var(--tone) }
}

.tools { display: flex; gap: 0.5rem }
.tools button { flex: 1; min-height: 2.5rem }

/* A card is as tall as the pads, so that nothing moves when it takes their place. */
.pads, .result, .turnover { min-height: 11.75rem }
.result { display: grid; grid-template-rows: 1fr auto; gap: 0.5rem }
.result ul { display: flex; margin: 0; padding: 0; border-radius: var(--panel-radius); background: var(--panel) }
.result li { flex: 1; display: grid; place-content: center; justify-items: center; gap: 0.3rem; margin: 0; color: var(--dim); font-size: 0.85rem }
.result li svg { width: 3.2rem; height: 3.2rem; stroke-width: 1.2 }
.result .earned { color: var(--look); font-weight: 600 }
.result .earned svg { fill: currentColor; filter: drop-shadow(0 0 10px #ffd84a80) }
.result > div { container-type: inline-size; display: flex; gap: 0.5rem }
.result button { flex: 1; padding-inline: 0.25rem }
.result button, .turnover button { min-height: 2.75rem }
.turnover { display: grid; place-content: center; gap: 0.75rem; border-radius: var(--panel-radius); background: var(--panel); text-align: center }
.turnover p { margin: 0; color: var(--bright-red); font: italic 800 2.2rem/1 var(--font-heading); text-transform: uppercase }

/* Three buttons stay in one row, since a second wouldn't fit under the court on a phone. */
.result > div:has(> :nth-child(3)) button { font-size: 0.875rem }

@container (max-width: 20.5rem) {
  .result > div:has(> :nth-child(3)) svg { display: none }
}

/* The play-by-play has a line for each pass on the clock. */
.play-by-play { margin: 0; padding: 0; list-style: none; counter-reset: pass; font-size: 0.85rem }

.play-by-play li {
  display: flex;
  align-items: center;
  gap: 0.6rem;
  min-height: 2rem;
  margin: 0;
  border-bottom: 1px solid var(--edge);
}

.play-by-play li::before { counter-increment: pass; content: counter(pass); color: var(--dim); font-weight: 700 }
.play-by-play span { color: var(--tone, inherit) }
.play-by-play span:last-child { margin-left: auto }
