/* On a narrow screen everything is smaller. */
@media (max-width: 50rem) {
  .app { --gutters: 1.5rem }
  .masthead, .app > main { padding: 0 0.5rem }
  .masthead { height: 3rem }

  /* Half of the title fits beside the buttons even in a wide font, when it's about 7em long. */
  .masthead h1 { padding-right: 0.2em; font-size: min(clamp(1rem, 5vw, 1.6rem), (100vw - 10rem) / 7.2) }
  .masthead button span, .pad kbd, .play-by-play li:not(:has(span)) { display: none }
  .app > main { gap: 0.5rem; padding-bottom: 1.5rem }
  .scoreboard { gap: 0.3rem 0.5rem; padding: 0.5rem 0.75rem }

  /* The longest word in a play's name, at nearly 8em, has to fit beside the clock. */
  .scoreboard h2 { font-size: min(1.3rem, (100vw - 8rem) / 7.7) }
  .tip { font-size: 0.84rem; line-height: 1.3 }
  .clock { padding: 0.2rem 0 }
  .clock strong { font-size: 1.6rem }
  .bench { gap: 0.5rem }
  .coach { min-height: 2.7em; font-size: 0.88rem }
  .pad button { height: 2.6rem }
  .tools button { padding-inline: 0.25rem }
  .pads, .result, .turnover { min-height: 10.5rem }
  .tiles { grid-template-columns: repeat(3, minmax(0, 1fr)) }
}

/* It's also in one column, with the pads right under the court, unless it's a phone on its side. */
@media (max-width: 34rem), (max-width: 50rem) and (max-aspect-ratio: 5 / 4) {
  .masthead, .app > main { max-width: 40rem }
  .app > main { grid-template: none / minmax(0, 1fr) }
  .stage { position: relative; grid-area: auto; justify-self: center; width: min(100%, var(--court-limit)) }
}
