@import "stet/look";

/* Each part's own look comes first. Where the parts go is under "Layouts", at the end. */

@palette { color: #4f9dff; gray: cool }

/* The first four match the dyes in src/picture/dyes.stet. */
:root {
  --kinesin: #50ffa2;
  --dynein: #ff6ad2;
  --stalled: #ffce6f;
  --free: #bcc3ce;
  --drugged: #ff8a70;
  --slide: #020309;
  --panel: #070b16;
  --rule: #1a2440;
  --font-size: 14px;
}

html, body { margin: 0; height: 100%; background: var(--slide); }
canvas { position: absolute; inset: 0; width: 100%; height: 100%; }

.toolbar {
  display: flex;
  flex-wrap: wrap;
  align-items: center;
  justify-content: space-between;
  gap: 0.5rem 1rem;
  padding: 0.55rem 1rem;
  background: var(--panel);
  border-bottom: 1px solid var(--rule);
}
.toolbar h1 { margin: 0; font-size: 1.1rem; }

.stage { position: relative; overflow: hidden; }
.stage canvas { touch-action: none; cursor: crosshair; }
.stage canvas.looking { cursor: grab; }
.hint {
  position: absolute;
  width: fit-content;
  margin: 0 auto;
  padding: 0.15rem 0.7rem;
  border-radius: 1rem;
  background: #020309b0;
  color: var(--muted-foreground);
  font-size: 0.85rem;
  text-align: center;
  pointer-events: none;
}
.notice { position: absolute; inset: 45% 0 auto; text-align: center; }
.scale-bar {
  position: absolute;
  left: 1rem;
  bottom: 0.9rem;
  border-bottom: 3px solid;
  font-size: 0.75rem;
  text-align: center;
  pointer-events: none;
}

.instruments {
  display: grid;
  gap: 0.75rem 1.5rem;
  padding: 0.55rem 1rem;
  background: var(--panel);
  border-top: 1px solid var(--rule);
  font-variant-numeric: tabular-nums;
}
.instrument {
  contain: layout;
  display: grid;
  grid-template: auto clamp(8.5rem, 19vh, 15rem) var(--caption-height, 1.2rem) / minmax(0, 1fr);
  gap: 0.3rem;
}
.instrument h2 { margin: 0; font-size: 0.85rem; }
.instrument h2 small { margin-left: 0.3rem; font-weight: normal; color: var(--muted-foreground); }
.screen {
  position: relative;
  overflow: hidden;
  border-radius: 6px;
  outline: 1px solid var(--rule);
}
.caption {
  display: flex;
  justify-content: space-between;
  gap: 0.15rem 0.75rem;
  font-size: 0.8rem;
  white-space: nowrap;
}
.score span { flex: 1; }
.score span:last-child { text-align: right; }

/* Here the longest score may not fit on one line. Every score takes two, so that nothing jumps.
   It's a matter of the text's size and not of the layout, so this one query is in rem. */
@media (width < 80rem) {
  .instrument { --caption-height: 2.15rem; }
  .caption { flex-wrap: wrap; line-height: 1rem; }
  .score strong { order: 1; width: 100%; text-align: center; }
}

.kinesin { color: var(--kinesin); }
.dynein { color: var(--dynein); }
.stalled { color: var(--stalled); }
.free { color: var(--free); }
.drugged { color: var(--drugged); }
.faint { opacity: 0.7; }

.accounts { display: grid; align-content: space-between; padding-bottom: 0.4rem; }
.account p {
  display: flex;
  flex-wrap: wrap;
  gap: 0 0.6rem;
  margin: 0.3rem 0 0.2rem;
  font-size: 0.8rem;
  /* This leaves room for all three accounts to take two lines. */
  line-height: 1.1;
}
.account strong { margin-right: auto; }
.bar { display: flex; gap: 2px; height: 7px; overflow: hidden; border-radius: 4px; }
.bar div { background: currentColor; }
.bar .faint, .bar .free { opacity: 0.35; }

#results {
  display: grid;
  gap: 0.4rem 1.5rem;
  padding: 0.55rem 1rem;
  overflow-y: auto;
  background: var(--panel);
  font-size: 0.8rem;
  font-variant-numeric: tabular-nums;
}
#results header { display: flex; gap: 0.5rem; }
#results select { flex: 1; min-width: 0; text-overflow: ellipsis; }
#results select, #results button { font-size: inherit; }
#results button { padding-inline: 0.4rem; }
.results-button[aria-pressed=true] { box-shadow: inset 0 0 0 1px var(--primary); }
.coverage { margin: 0; color: var(--muted-foreground); }
.last-minute table { font-size: inherit; line-height: 1rem; }
.last-minute :is(div, table, tr, th, td) { background: var(--panel); }
.last-minute :is(th, td) { height: auto; padding: 0.15rem 0 0.15rem 0.5rem; white-space: nowrap; }
.last-minute :is(th, td):first-child { padding-left: 0.2rem; }
.last-minute label { display: flex; align-items: center; gap: 0.4rem; font: inherit; }
.last-minute input { width: 0.8rem; height: 0.8rem; margin: 0; }

/* The plot takes what the rows of marks leave, until it's too low to read, and then the panel
   scrolls. The right margin is for half of the last time. */
.graph {
  display: grid;
  grid-template: auto minmax(3.5rem, 1fr) / 5.25rem minmax(0, 1fr);
  min-height: 10.5rem;
  margin: 0 1rem 0 0;
  color: var(--muted-foreground);
  font-size: 0.7rem;
  line-height: 0.8rem;
}
.graph svg { overflow: visible; }
.graph > svg { grid-column: 2; width: 100%; height: 0.8rem; }
.graph figcaption {
  display: flex;
  grid-column: 1 / -1;
  gap: 0.75rem;
  margin: 0.1rem -1rem 0.7rem 0;
  font-size: 0.8rem;
}
.graph strong { margin-right: auto; color: var(--foreground); }
.graph .key { display: flex; gap: 0.25rem; }
.graph .key svg { width: 26px; height: 12px; }
.graph .count-title { align-self: center; width: 3.2rem; }
.graph .tool-name { white-space: nowrap; }
.graph .plot { contain: size; height: calc(100% - 0.5rem); }
.graph .times { height: 1rem; }
.graph .time-title { grid-column: 2; text-align: center; }
.graph text { fill: currentColor; text-anchor: middle; }
.graph .count { text-anchor: end; dominant-baseline: central; }
.graph .rule { stroke: #33406a; }
.graph .mark { stroke: currentColor; stroke-width: 3; }
.graph polyline { fill: none; stroke: currentColor; vector-effect: non-scaling-stroke; }

/* The control is thin, dashed and on top, so both lines show when they're the same. */
.of-cell { color: #4f9dff; stroke-width: 3; stroke-linejoin: round; }
.of-cell circle { fill: currentColor; }
.of-control { color: white; stroke-width: 1.25; }
.of-control polyline { stroke-dasharray: 3 3; }
.of-control circle { fill: none; stroke: currentColor; }
.marks { color: var(--foreground); }

.tools .loosen_kinesin svg, .marks:is(.loosen_kinesin, .drug_kinesin) { color: var(--kinesin); }
.tools .loosen_dynein svg, .marks:is(.loosen_dynein, .drug_dynein) { color: var(--dynein); }

#menu-warning {
  max-width: 13rem;
  margin: 0 0 0.25rem;
  padding: 0.35rem 0.5rem 0.5rem;
  border-bottom: 1px solid var(--border);
  color: var(--stalled);
  font-size: 0.8rem;
}

.guide { width: 40rem; }
.guide h2 { outline: none; }
.guide h2 + p { color: inherit; }

/* ## Layouts

   The toolbar is above the picture, and the instruments are below it. The window's width picks one
   of three layouts:

   Wide     over 960px       Results is beside the picture, with its graph above its table.
   Tablet   561 to 960px     Results is under the picture, with its graph beside its table.
   Phone    up to 560px      Results is under the picture, with its graph above its table.

   In any of them, the page scrolls if the window is short, which is under 700px high. Results' size
   never depends on the readings, so the picture stays put under a tool. */

main {
  /* Results has to be this tall for a graph with every row of marks. A phone's is taller. */
  --results-height: 15rem;

  display: grid;
  grid-template: auto minmax(14rem, 1fr) auto / minmax(0, 1fr) auto;
  height: 100dvh;
}
.toolbar, .instruments { grid-column: 1 / -1; }
.panels { display: contents; }

/* Wide. Results is as tall as the picture. */
@media (width > 960px) {
  .hint { inset: auto 11rem 0.8rem; }
  .instruments { grid-template-columns: 1.1fr 1.1fr 1fr; }
  #results {
    grid-template: auto minmax(min-content, 1fr) auto / minmax(0, 1fr);
    width: clamp(21rem, 30vw, 26rem);
    border-left: 1px solid var(--rule);
  }
}

/* Wide and short. The picture's row would otherwise get too low for Results. */
@media (width > 960px) and (height < 700px) {
  main:has(#results) { grid-template-rows: auto minmax(var(--results-height), 1fr) auto; }
}

/* Tablet and phone. The instruments are a row that scrolls sideways, and Results shares a panel
   with them, which scrolls up to show them. */
@media (width <= 960px) {
  /* This keeps both menus on the tools' row. */
  .toolbar { padding-inline: 0.25rem; }
  .toolbar .row:has(.tools) { gap: 0.25rem; }

  .hint { inset: 0.6rem 0.6rem auto; }
  .instruments { grid-template-columns: repeat(3, min(85vw, 24rem)); overflow-x: auto; }
  main:has(#results) {
    grid-template-rows: auto minmax(12rem, 1fr) minmax(8rem, var(--results-height));
  }
  .panels:has(#results) { display: block; grid-column: 1 / -1; overflow-y: auto; }
  #results { min-height: var(--results-height); border-top: 1px solid var(--rule); }
}

/* Tablet. */
@media (560px < width <= 960px) {
  #results { grid-template: auto 1fr / minmax(0, 1fr) minmax(0, 18rem); }
  #results header, .last-minute { grid-column: 2; }
  .graph { grid-area: 1 / 1 / 3; }
}

/* Phone. */
@media (width <= 560px) {
  main { --results-height: 24.25rem; }
  #results { grid-template: auto 1fr auto / minmax(0, 1fr); padding: 0.4rem 0.6rem; }
  .toolbar { justify-content: center; }
  .toolbar h1 { width: 100%; text-align: center; }

  /* Only the title's row has room for this. */
  .results-button {
    position: absolute;
    inset: 0.4rem 0.4rem auto auto;
    gap: 0.25rem;
    height: 1.6rem;
    min-height: 0;
    padding: 0 0.35rem;
    font-size: 0.8rem;
  }
}

/* Short. What's under the picture keeps its full height, so the page scrolls. */
@media (height < 700px) {
  .instruments, .panels { align-self: start; }
}
