/* What's drawn over the court as a play unfolds. */
.trail { fill: none; stroke: var(--flight); stroke-width: 9; stroke-linecap: round; stroke-linejoin: round; opacity: 0.6 }

.banner, .replay-tag {
  position: absolute;
  margin: 0;
  font: italic 800 1rem/1.15 var(--font-heading);
  text-transform: uppercase;
  white-space: nowrap;
  pointer-events: none;
}

/* A banner fades, so that it doesn't hide what happened. Its size has to stay within the `reach`
   of banner.stet, which places it. */
.banner {
  left: 50%;
  padding: 0.05em 0.45em;
  translate: -50% -50%;
  rotate: -4deg;
  font-size: 11cqw;
  background: var(--theirs);
  box-shadow: 0.1em 0.1em 0 var(--ink);
  animation: linger 1.5s both;
}

/* Longer words wouldn't fit across the picture in a wide font. */
.banner.long { font-size: 9cqw }
.banner.good { color: var(--ink); background: var(--look) }
.replay-tag { top: 2.5%; left: 2.5%; padding: 0.15em 0.6em; font-size: 4cqw; background: var(--theirs) }
.confetti { opacity: 0 }

/* This lies over the crowd, so that it hides no player, and the court doesn't move when it goes. */
.apology {
  position: absolute;
  inset: 0 0 auto;
  margin: 0;
  padding: 0.8cqw 2cqw;
  color: var(--ink);
  background: var(--look);
  font-size: clamp(0.75rem, 4cqw, 1.1rem);
  font-weight: 600;
  line-height: 1.2;
  text-align: center;
  text-wrap: balance;
  pointer-events: none;
}

@keyframes linger { 0%, 100% { opacity: 0 } 8%, 75% { opacity: 1 } }
@keyframes stamp { from { scale: 1.7 } }
@keyframes burst { from { translate: 0 0 } }
@keyframes jump { 50% { translate: 0 -11px } }
@keyframes stretch { 30% { scale: 0.85 1.4 } }

@media (prefers-reduced-motion: no-preference) {
  .banner { animation: linger 1.5s both, stamp 0.16s ease-out }
  .confetti { animation: linger 2s }
  .confetti > g { animation: burst 2s cubic-bezier(0.1, 0.8, 0.3, 1) }
  .celebrating .mesh { animation: stretch 0.5s }
  .celebrating :is(.fan, .teammate .body, .shooter .body) { animation: jump 0.42s 7 }
  .celebrating .fan:is(.skin-1, .skin-2) { animation-delay: 0.2s }
}
