@import "stet/look";
@palette { color: #2bb8f0; gray: cool }

:root { color-scheme: dark; --font-size: 14px; --glass: rgb(9 18 34 / 0.8); --water: #5fe0ff; --wall: #ffb627; --faint: #93a7c2; --rule: #22324d; }
html, body { margin: 0; height: 100%; background: #0b1424; }
main { height: 100dvh; display: grid; grid-template: minmax(0, 1fr) / minmax(0, 1fr) 320px; }

/* The picture, and what floats over it. The keys' hint and the notices stack up under the lessons. */
.stage { container-type: inline-size; position: relative; display: flex; flex-direction: column; align-items: center; gap: 0.25rem; min-width: 0; padding: 3.4rem 0 0; overflow: hidden; background: #0a2a45; }
canvas { position: absolute; inset: 0; width: 100%; height: 100%; touch-action: none; cursor: crosshair; }
canvas:focus-visible { outline-offset: -3px; }
.keys { display: none; position: relative; margin: 0 0.5rem; padding: 0.2rem 0.6rem; border-radius: 0.55rem; background: var(--glass); text-align: center; pointer-events: none; }
canvas:focus-visible + .keys { display: block; }
.notice { position: relative; display: grid; gap: 0.5rem; width: max-content; max-width: 90%; text-align: center; margin: 1.1rem 0 0; padding: 0.75rem 1rem; border-radius: 0.75rem; background: var(--glass); }

/* She's still being worked on under this one, so it's small, and a press goes through it. */
.limit { display: block; max-width: min(38rem, 100% - 1rem); margin: 0; padding: 0.3rem 0.6rem; font-size: clamp(0.65rem, 2.6cqw, 1em); line-height: 1.25; pointer-events: none; }
.limit strong { color: var(--wall); }

.lessons { position: absolute; top: 0.6rem; left: 50%; translate: -50%; gap: 2px; width: max-content; max-width: calc(100% - 1rem); padding: 4px; overflow-x: auto; border: 0; border-radius: 0.8rem; background: var(--glass); box-shadow: none; }
.lessons [role="tab"] { margin: 0; padding: 0.35rem 0.7rem; min-height: 0; border: 0; border-radius: 0.55rem; box-shadow: none; color: #cfe0f5; white-space: nowrap; }
.lessons [role="tab"][aria-selected="true"] { background: #eaf4ff; color: #0b1424; }

.toolbar { position: absolute; inset: auto 0.5rem 0.75rem; display: grid; justify-items: center; gap: 0.4rem; pointer-events: none; }
.hint { margin: 0; color: #cfe6f5; text-align: center; text-shadow: 0 1px 3px #04101f; }
.tools { display: flex; justify-content: center; gap: 2px; padding: 4px; border-radius: 0.8rem; background: var(--glass); pointer-events: auto; }
.tools button { flex-direction: column; gap: 2px; width: 3.35rem; height: auto; padding: 0.45rem 0 0.3rem; border: 0; border-radius: 0.6rem; background: none; box-shadow: none; font-size: 0.75rem; }
.tools svg { width: 1.25rem; height: 1.25rem; }
.tools button:where(:enabled):hover { background: rgb(255 255 255 / 0.1); }
.tools button[aria-pressed="true"] { background: var(--wall); color: #1a1405; }
.tools :is(.undo, .pause) { color: #8fdcff; }

/* The tools keep to one row, since a second would cover her hold. In the least room, only their icons show. */
@container (max-width: 40rem) {
  .tools { width: 100%; gap: 0; }
  .tools button { flex: 1; width: auto; min-width: min-content; padding-inline: 1px; font-size: 0.6rem; }
}
@container (max-width: 21rem) {
  .tools button { min-width: 0; padding-inline: 0; font-size: 0; }
}

/* The panel */
aside { display: flex; flex-direction: column; gap: 0.7rem; padding: 0.9rem 1.1rem; overflow-y: auto; background: #0b1424; font-variant-numeric: tabular-nums; }
aside h1 { margin: 0; font: 600 1.35rem/1.2 Georgia, serif; }
aside p { margin: 0; }
aside section { display: grid; gap: 0.45rem; padding-top: 0.7rem; border-top: 1px solid var(--rule); }
.lesson { flex: none; min-height: 5.3rem; margin: 0; padding: 0; color: #c3d3e8; }

.plots { flex: none; gap: 2px; margin: 0 0 -0.3rem; padding: 2px; overflow: visible; border: 0; border-radius: 0.55rem; background: #16233a; box-shadow: none; }
.plots [role="tab"] { flex: 1; justify-content: center; margin: 0; padding: 0.1rem 0; height: auto; min-height: 0; border: 0; border-radius: 0.45rem; box-shadow: none; color: #cfe0f5; }
.plots [role="tab"][aria-selected="true"] { background: #eaf4ff; color: #0b1424; }
.showing-roll, .showing-stability { display: grid; margin: 0; padding: 0; }
.showing-roll { flex: 1 1 0; min-height: 12rem; max-height: 22rem; }
.showing-stability { flex: none; }

.plot { display: grid; grid-template-rows: minmax(0, 1fr) auto; min-height: 0; margin: 0; }
.dial { container-type: size; display: grid; place-items: center; }
.dial > svg { width: 100cqmin; height: 100cqmin; }
.plot text { fill: var(--faint); font-size: var(--small); }
.plot .ruling { fill: none; stroke: var(--rule); }
.plot .ship { color: var(--water); }
.plot .twin { color: #c59bff; }
.plot polyline { fill: none; stroke: currentColor; stroke-width: 2.2; stroke-linejoin: round; stroke-linecap: round; }
.plot polyline.old { stroke-width: 1.3; opacity: 0.5; }
.plot :is(.ship, .twin) circle { fill: currentColor; }
.plot figcaption { display: flex; justify-content: space-between; font-size: inherit; }
.plot strong { margin-left: 0.4rem; font-size: 1.15rem; }

/* If her rests take more than a line, the chart gives up the room. */
.stability { --chart: clamp(10rem, 100dvh - 29rem, 18rem); position: relative; display: flex; flex-direction: column; gap: 0.3rem; max-height: calc(var(--chart) + 12rem); font-size: var(--small); line-height: 1.35; }
.stability [data-tip] { cursor: help; text-decoration: underline dotted #5b6f8c; text-underline-offset: 0.2em; }
.stability dl { gap: 0 0.9rem; font-size: inherit; }
.stability dt { line-height: inherit; }
.stability dl .whole { grid-column: 1 / -1; gap: 0.9rem; }
.stability .whole dd { text-align: right; white-space: normal; }
.stability .whole dd > span { white-space: nowrap; }
.stability .peril { padding: 0 0.3rem; border-radius: 0.3rem; background: #c62828; color: #fff; font-weight: 600; }
.stability .peril svg { display: inline; width: 1em; height: 1em; margin-right: 0.25em; vertical-align: -0.12em; }
.stability .sides, .stability .sides * { border: 0; border-radius: 0; background: none; box-shadow: none; font: inherit; }
.stability .sides :is(th, td) { width: 33%; height: auto; padding: 0; white-space: nowrap; text-align: right; }
.stability .sides :is(th, td):first-child { text-align: left; }
.stability .sides :is(th, td:first-child) { color: var(--faint); }
.stability > * { flex: none; }
.stability .levers { flex: initial; display: flex; flex-direction: column; min-height: 0; margin: 0; }
.chart { height: var(--chart); min-height: 0; margin: 1rem 0.6rem 1.6rem 2.8rem; cursor: crosshair; touch-action: pan-y; user-select: none; }
.chart:focus-visible { outline-offset: -1px; }
.chart > svg { display: block; width: 100%; height: 100%; overflow: visible; }
.chart text { fill: var(--faint); }
.chart .ruling { stroke: var(--rule); }
.chart .axis { stroke: #5b6f8c; }
.chart .cursor { stroke: var(--faint); stroke-dasharray: 1 3; }
.chart .marker line { stroke: #fff; stroke-width: 1.5; }
.chart .marker text { fill: #fff; }
.chart circle { fill: currentColor; stroke: #0b1424; }
.chart polyline { fill: none; stroke: currentColor; stroke-width: 2; stroke-linejoin: round; vector-effect: non-scaling-stroke; }
.chart .solid polyline { stroke-width: 4; opacity: 0.75; }
.chart .dashed { stroke-dasharray: 6 4; }
.levers .free { color: var(--water); }
.levers .solid { color: #ffa94d; }
.levers figcaption { display: grid; grid-template-columns: 4fr 5fr 5fr; margin: 0; color: inherit; font-size: inherit; white-space: nowrap; }
.levers figcaption .solid { text-align: right; }
.no-curve { display: grid; place-items: center; min-height: 12rem; text-align: center; }

.slider { display: grid; grid-template-columns: 5.6rem minmax(0, 1fr) 3.3rem; align-items: center; gap: 0.4rem; font-weight: normal; }
.slider > * { grid-column: auto; }
.slider input { min-height: 0; height: 1.4rem; }
.figure { text-align: right; white-space: nowrap; }
.switches { display: flex; justify-content: space-between; }
.switches label { display: flex; align-items: center; gap: 0.3rem; font-size: 0.75rem; white-space: nowrap; }
.switches input { margin: 0; zoom: 0.85; }

aside dl { display: grid; grid-template-columns: 1fr 1fr; gap: 0.1rem 0.9rem; margin: 0; font-size: 0.78rem; }
aside dl div { display: flex; justify-content: space-between; white-space: nowrap; }
aside dt { color: var(--faint); font-weight: normal; }
aside dd { margin: 0; }
.legend { color: var(--faint); font-size: 0.75rem; line-height: 1.35; }
.aboard { display: flex; justify-content: space-between; align-items: center; }
.aboard strong { color: var(--water); font-size: 1.15rem; }

/* On a narrow screen, the panel goes under the picture. */
@media (max-width: 760px) and (orientation: portrait) {
  main { grid-template: min(72dvh, 145vw) minmax(0, 1fr) / minmax(0, 1fr); }
  .showing-roll { flex: none; height: 16rem; }
  .stability { --chart: 9rem; }
}
