.app dialog { border: 1px solid var(--edge); color: var(--chalk); background: var(--panel) }
.app dialog::backdrop { background: var(--veil) }
.app dialog header { display: flex; align-items: center; justify-content: space-between }
.app dialog :is(h2, h3) { margin: 0; font: 800 1.1rem var(--font-heading); text-transform: uppercase }
.app dialog h2 { color: var(--look); font-size: 1.6rem }

/* The playbook. */
.chooser { width: 54rem; max-width: calc(100vw - 1rem) }
.app .chooser h3 { margin-top: 0.9rem; color: var(--dim) }
.invitation { display: flex; flex-wrap: wrap; align-items: center; gap: 0.5rem; margin-top: 0.5rem }
.invitation p { flex: 1 1 18rem; margin: 0; color: var(--dim) }
.invitation strong { color: var(--chalk) }
.tiles { display: grid; grid-template-columns: repeat(6, minmax(0, 1fr)); gap: 0.6rem; margin-top: 0.35rem }
.tile { position: relative; color: inherit; font-size: 0.78rem; line-height: 1.25; text-decoration: none }
.tile > svg { display: block; width: 100%; margin-bottom: 0.25rem; border-radius: 8px; background: var(--night) }
.tile:hover > svg { background: var(--edge) }
.tile[aria-current] > svg { outline: 2px solid var(--look) }
.tile > svg path { fill: none; stroke: #3a4170; stroke-width: 10 }
.tile .teammate { fill: #5b94ff }
.tile .shooter { fill: var(--look) }
.tile .defender { fill: var(--bright-red) }
.holder circle { fill: none; stroke: var(--chalk); stroke-width: 14 }
.holder circle + circle { fill: var(--ball); stroke: var(--night); stroke-width: 8 }
.total { margin: 0 0.75rem 0 auto; color: var(--dim); font-weight: 600 }
.stars { position: absolute; top: -0.3rem; right: -0.2rem; padding: 0 0.35rem; border-radius: 1rem; color: var(--ink); background: var(--look) }
.drawn { outline: none }
.drawn ul { margin-bottom: 0; padding: 0; list-style: none }
.drawn li { position: relative; margin: 0 }
.drawn .tile { display: block }
.drawn .tile > svg { margin-bottom: 0 }
.drawn li > .tile > svg + span { line-height: 2.25rem }
.drawn li > button { position: absolute; right: 0; bottom: 0; width: 2.25rem; height: 2.25rem; color: var(--dim) }
.drawn li:has(.removal) > :is(.tile, button) { color: var(--bright-red) }
.drawn li:has(.removal) > .tile { border-radius: 8px; outline: 3px solid; outline-offset: 2px }

/* The question before a play is removed. */
.app .removal { display: grid; grid-template: minmax(0, 1fr) / minmax(0, 26rem); place-content: center; max-width: none; max-height: none; margin: 0; padding: 0.5rem; border: 0; background: none; box-shadow: none; transform-origin: 0 0; animation: none }
.app .removal::backdrop { background: var(--thin-veil) }
.removal > div:not([popover]) { align-self: center; display: flex; flex-direction: column; gap: 0.6rem; max-height: 100%; margin: 0; padding: 0.75rem; overflow: auto; border: 1px solid var(--bright-red); border-radius: var(--panel-radius); background: var(--panel) }
.app .removal h2 { font: 700 1rem/1.25 var(--font-sans); text-transform: none }
#removal-play { display: grid; grid-template-columns: 5.5rem 1fr; gap: 0.75rem; padding: 0.3rem 0.3rem 0 0; overflow: auto }
#removal-play p { margin: 0; font-size: 0.82rem; line-height: 1.3 }
.removal footer { display: grid; grid-template-columns: 1fr 1fr; gap: 0.75rem }

/* On a phone on its side, the buttons go beside the play. */
@media (max-height: 28rem) and (min-width: 34rem) {
  .app .removal { grid-template-columns: minmax(0, 42rem) }
  .removal > div:not([popover]) { display: grid; grid-template: auto minmax(0, 1fr) / 1fr auto; row-gap: 0.25rem }
  .removal footer { grid-area: 1 / 2 / 3; align-self: center }
}

/* How to play. */
.help { width: 40rem; max-width: calc(100vw - 1rem) }
.help strong, .help li::marker { color: var(--look) }
.help ol li { margin-bottom: 0.5rem }
.help .legend { margin: 1rem 0 }
