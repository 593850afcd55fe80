.map { overflow: hidden; border-radius: var(--radius); background: var(--night); color: #c4d6d8 }
.map-bar { padding: 0.5rem 0.5rem 0.5rem 1rem; min-height: 2.75rem; border-bottom: 1px solid #ffffff1c }
.frame { height: min(70dvh, 105vw) }
.sheet { display: block; width: 100%; background: var(--night) }
path { fill: none; stroke-linecap: round; stroke-linejoin: round }
text { fill: #c4d6d8; font-size: 11px; text-anchor: middle }
.pole-name, .supply text { fill: white; font-weight: 600 }

.is-open { --ink: #7f979d; --dashes: 1 8 }
.is-claimed { --ink: #62b9f7; --dashes: 6 8 }
.is-redo { --ink: #ff6b8b; --dashes: 6 8 }
.is-finished { --ink: #b7a0ff; --dashes: 16 7 }
.is-passed { --ink: #57c99b }
.is-cut_off { --ink: #ff9466 }
.is-connected, .is-ready { --ink: var(--lamp) }

.tap { stroke: #3e5860; stroke-width: 1.5 }
.tap.fed { stroke: #c9a744 }
.wire { stroke: var(--ink); stroke-width: 3.5; stroke-dasharray: var(--dashes, none) }
.pole { stroke: var(--ink); stroke-width: 2.5 }
.drop { stroke: var(--ink); stroke-width: 1.5 }
.joint { fill: var(--ink) }
.walls { fill: color-mix(in srgb, var(--ink) 16%, var(--night)); stroke: var(--ink); stroke-width: 1.75 }
.door { fill: var(--ink); opacity: 0.55 }
.is-ready .walls { fill: var(--lamp); filter: drop-shadow(0 0 7px #ffc933b0) }
.is-ready .door { fill: #7a4b00; opacity: 1 }
.cut-mark { fill: var(--ink); stroke: var(--night); stroke-width: 1.5 }
.cut-cross { stroke: var(--night); stroke-width: 1.75 }
.supply circle { fill: var(--lamp); filter: drop-shadow(0 0 9px #ffc933b0) }
.supply path { fill: var(--night) }

/* A thin wire is hard to press, so an invisible band lies over it. */
.reach { stroke: transparent; stroke-width: 24 }
.yard { fill: transparent }
.marked .reach { stroke: #38494f; mix-blend-mode: lighten }
.marked .is-open { --ink: #dbe7ea }
.marked .yard { fill: #ffffff26; stroke: white; stroke-width: 1.25 }
.marked text { fill: white; font-weight: 700 }
.job:hover text, .job:focus-visible text { fill: white; text-decoration: underline }

.legend {
  display: flex; flex-wrap: wrap; gap: 0.25rem 0.75rem; margin: 0; padding: 0.6rem 1rem;
  border-top: 1px solid #ffffff1c; font-size: 0.75rem; list-style: none;
}
.legend li { display: flex; align-items: center; gap: 0.35rem; margin: 0 }
.legend svg { width: 1.6rem; height: 1.4rem; overflow: visible }
.caution { max-width: none; padding: 0 1rem 0.6rem; font-size: 0.75rem }
