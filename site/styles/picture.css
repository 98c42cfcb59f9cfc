/* The arena. */
.stands { fill: #090b18 }
.tier-0 { filter: brightness(0.35) }
.tier-1 { filter: brightness(0.5) }
.tier-2 { filter: brightness(0.68) }
.shirt-0 .shirt { fill: var(--ours) }
.shirt-1 .shirt { fill: #6f9bff }
.shirt-2 .shirt { fill: var(--look) }
.shirt-3 .shirt { fill: #d9dcf0 }
.apron { fill: var(--apron) }
.wood { fill: var(--wood) }
.dark-wood { fill: #e4b678 }
.seam { fill: none; stroke: #a8743426 }
.paint { fill: #c9702a; opacity: 0.25 }
.markings { fill: none; stroke: #fffaf0; stroke-width: 5; opacity: 0.85 }
.labels text { fill: #aab6ee; font: 700 18px var(--font-sans); text-anchor: middle }
.backboard rect { fill: #2c3a72e6; stroke: var(--chalk); stroke-width: 5 }
.backboard path { fill: none; stroke: var(--chalk); stroke-width: 4 }
.mesh { fill: none; stroke: #fff; stroke-width: 2.5; stroke-linecap: round }
.rim { stroke: #ff6a1f; stroke-width: 7; stroke-linecap: round }

/* The players. */
.skin-0 { --skin: #a5683f }
.skin-1 { --skin: #eab48c }
.skin-2 { --skin: #7a4a2c }
.skin-3 { --skin: #c98d5c }
.teammate, .shooter { --team: var(--ours) }
.defender { --team: var(--theirs) }
.figure { stroke-linecap: round; stroke-linejoin: round }
.skin { fill: var(--skin) }
.head, .jersey, .beard, .headband { stroke: var(--ink); stroke-width: 2 }
.footing { fill: var(--team); opacity: 0.35 }
.shooter .footing { fill: var(--look); stroke: #9a6500; stroke-width: 2.5; opacity: 1 }
.limb { fill: none; stroke: color-mix(in srgb, var(--skin) 80%, #4a1c00); stroke-width: 8 }
.shoes { stroke: var(--ink); stroke-width: 8 }
.jersey { fill: var(--team) }
.emblem { fill: none; stroke: #fff; stroke-width: 4 }
.shooter .emblem { fill: var(--look); stroke: none }
.hair, .pupils { fill: var(--ink) }
.headband { fill: #3ff08a }
.beard { fill: #f1f1f4 }
.brows { stroke: #55556a; stroke-width: 4 }
.eye { fill: #fff; stroke: var(--ink); stroke-width: 1.2 }
.mouth { fill: none; stroke: var(--ink); stroke-width: 2.4 }
.face, .pupils { transition: translate 0.12s }
.portrait { flex: none; padding: 2px; border-radius: 8px; background: var(--wood) }
.ball circle { fill: var(--ball); stroke: #3a1a08; stroke-width: 2.5 }
.ball path { fill: none; stroke: #3a1a08; stroke-width: 1.8 }

/* The coach's chalk. */
.shadows rect { fill: #06143f; opacity: 0; transition: opacity 0.15s; shape-rendering: crispEdges }
.shadows .blind { opacity: 0.4 }
.chevrons { fill: none; stroke: #d99a00; stroke-width: 5; stroke-linecap: round }
.room { fill: none; stroke-width: 5; stroke-dasharray: 16 12; stroke-linecap: round }
.room.guarded { stroke: #e0142e }
.room.open { stroke: #00b85a; stroke-dasharray: none }
.step { stroke-linecap: round; stroke-linejoin: round }
.arrow { fill: none; stroke: var(--team); stroke-width: 7 }
.blocked { fill: var(--ink); stroke: #fff; stroke-width: 2.5 }
.landing circle { fill: var(--team); stroke: #fff; stroke-width: 3 }
.lane { stroke: #5c2a06; stroke-width: 6; stroke-linecap: round; stroke-dasharray: 0 18; opacity: 0.6 }
.lane.pointed { stroke: var(--flight); stroke-width: 11; stroke-dasharray: 16 20; opacity: 1 }

@media (prefers-reduced-motion: no-preference) {
  .lane.pointed { animation: march 0.5s linear infinite }
}

@keyframes march { to { stroke-dashoffset: -36 } }
