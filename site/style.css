@import "stet/look";
@palette { color: #a9c95a; gray: neutral }

:root {
  --font-heading: "Iowan Old Style", "Palatino Linotype", Palatino, Georgia, serif;
  --sugar: #ffc84a;
  --minerals: #7cc8ff;

  /* This is the color of the ground in the picture, so the canvas has no visible edge. */
  --ground: #101416;
  --line: #272d30;
}

body { margin: 0; background: var(--ground); }

.page {
  display: grid;
  grid-template:
    "top side" auto
    "rock side" minmax(0, 1fr)
    "tools side" auto / minmax(0, 1fr) 20rem;
  height: 100dvh;
  background: var(--ground);
}

.top { grid-area: top; display: flex; flex-wrap: wrap; align-items: center; gap: 0.5rem 1rem; padding: 0.9rem 1.5rem 0.3rem; }
.top h1 { margin: 0 auto 0 0; font-size: 1.7rem; font-weight: 500; }
.buttons { display: flex; flex-wrap: wrap; align-items: center; gap: 0.15rem; }
.buttons select { width: auto; margin-right: 0.35rem; }
.sugar { color: var(--sugar); }
.minerals { color: var(--minerals); }

.rock { grid-area: rock; position: relative; }
.rock canvas { position: absolute; inset: 0; width: 100%; height: 100%; touch-action: none; cursor: crosshair; outline-offset: -2px; }
.rock .alert { position: absolute; inset: 40% 15% auto; }

.toolbar { grid-area: tools; padding: 0.3rem 1rem 0.5rem; text-align: center; }
.toolbar p { margin: 0.45rem 0 0; font-size: 0.85rem; }
.tools { display: flex; justify-content: center; gap: 0.4rem; }
.tools button { --tint: #e8e2d4; border-color: var(--line); background: none; }
.tools .tool-sun { --tint: var(--sugar); }
.tools .tool-vein { --tint: var(--minerals); }
.tools svg { color: var(--tint); }
.tools [aria-pressed="true"] { border-color: var(--tint); background: color-mix(in srgb, var(--tint) 18%, transparent); }

.upper-hand { display: flex; flex-wrap: wrap; align-items: center; justify-content: center; gap: 0.2rem 0.5rem; margin-top: 0.3rem; font-size: 0.8rem; }
.upper-hand .hand-sugar_sellers[aria-pressed="true"] { color: var(--sugar); }
.upper-hand .hand-mineral_sellers[aria-pressed="true"] { color: var(--minerals); }

.notes { grid-area: side; overflow-y: auto; padding: 0 1.25rem 0.6rem; border-left: 1px solid var(--line); font-size: 0.875rem; }
.notes [role="tablist"] { position: sticky; top: 0; z-index: 1; background: var(--ground); }
.notes [role="tabpanel"] { margin: 0; padding: 0; }
.notes p { margin: 0.5rem 0 0; }
.notes .question { padding-left: 0.7rem; border-left: 2px solid var(--primary); color: var(--primary-text); }

.notes section { margin-top: 0.6rem; padding-top: 0.5rem; border-top: 1px solid var(--line); }
.notes h2 { display: flex; align-items: baseline; justify-content: space-between; margin: 0 0 0.5rem; font-size: 1.1rem; font-weight: 500; }
.notes h2 small, .now small { font: 0.75rem var(--font-sans); color: var(--muted-foreground); }
.notes dl, .notes dd { display: block; margin: 0; font-variant-numeric: tabular-nums; }
.notes dt { color: var(--muted-foreground); font-size: inherit; font-weight: normal; }

.bands { display: flex; align-items: end; gap: 2px; height: 3rem; }
.bands .swatch { flex: 1; border-radius: 2px; transition: height 250ms linear; }
.scale { display: flex; justify-content: space-between; margin-top: 0.15rem; font-size: 0.75rem; }

.cell p { margin-top: 0.2rem; }
.cell .swatch { display: inline-block; width: 0.7rem; height: 0.7rem; margin-right: 0.4rem; border-radius: 50%; }
.cell ul { margin: 0.4rem 0 0; padding: 0; list-style: none; font-variant-numeric: tabular-nums; }
.cell li { height: 2.6rem; margin: 0; line-height: 1.3; }
.cell small { color: var(--muted-foreground); }

.notes .counts { display: flex; justify-content: space-between; margin-bottom: 0.6rem; }
.counts div { display: flex; flex-direction: column-reverse; font-size: 0.72rem; }
.counts dd { font-size: 1.15rem; }
.books div { position: relative; display: grid; grid-template-columns: 1.1fr 1fr 1fr; font-size: 0.8rem; }
.books dd { text-align: right; }
.books div:last-child { margin-top: 0.2rem; padding-top: 0.2rem; border-top: 1px dashed var(--line); }

.plot-a { --ink: #f582d8; }
.plot-b { --ink: #f0ede4; }
.plot-c { --ink: #6ef0b4; }
.plots { max-width: 28rem; margin-inline: auto; outline: none; }
.now { display: flex; align-items: center; justify-content: space-between; margin-top: 0.5rem; }
.notes .plot { margin-top: 0.4rem; padding-top: 0.2rem; }
.plot header { display: flex; align-items: center; gap: 0.5rem; font-size: 0.8rem; }
.plot h2 { margin: 0; }
.plot .since { margin-right: auto; }
.tag { width: 1.3rem; border-radius: 50%; background: var(--ink); color: var(--ground); font: 700 0.8rem/1.3rem var(--font-sans); text-align: center; }
.plot .health { display: flex; flex-wrap: wrap; justify-content: space-between; gap: 0 0.5rem; margin: 0 0 0.2rem; color: var(--muted-foreground); font-size: 0.75rem; font-variant-numeric: tabular-nums; }
.health b { color: var(--ink); font-weight: 500; }
.goods { display: grid; grid-template-columns: 2.1fr 1fr; font-size: 0.7rem; line-height: 1.2; text-align: right; }
.plot .books { line-height: 1.3; }

.chart { --mark: #84994c; margin: 0.6rem 0 0; }
.chart .segmented { display: flex; }
.chart button { flex: 1; }
.chart svg { display: block; width: 100%; margin-top: 0.2rem; overflow: visible; }
.chart text { fill: var(--muted-foreground); font-size: 10px; text-anchor: middle; dominant-baseline: central; }
.y-axis text:not(.title) { text-anchor: end; }
.chart line { stroke: #3a4246; }
.chart .mark { stroke: var(--mark); stroke-dasharray: 3 2; }
.chart polyline { fill: none; stroke: var(--ink); stroke-width: 1.5; stroke-linejoin: round; }
.chart circle, .chart .letter { fill: var(--ink); }
.chart .letter { font-size: 11px; font-weight: 700; text-anchor: start; }
.chart figcaption p { margin: 0; color: var(--muted-foreground); font-size: 0.72rem; line-height: 1.4; }
.key, .latest { display: flex; flex-wrap: wrap; gap: 0 0.5rem; font-variant-numeric: tabular-nums; }
.latest b { color: var(--ink); font-weight: 500; }
.mark-key { margin-left: auto; }
.mark-key::before { content: ""; margin-right: 0.4rem; border-left: 1px dashed var(--mark); }

.help { width: min(40rem, 92vw); font-size: 0.92rem; }
.help h2 { font-size: 1.5rem; font-weight: 500; outline: none; }
.help h3 { margin: 1rem 0 0.2rem; font-weight: 500; }
.help p { margin: 0.3rem 0; }
.help .shortcuts { display: block; columns: 13rem; margin-top: 0.6rem; }

/* Seven tools only fit in a narrow row with their labels under their icons. */
@media (max-width: 60rem) {
  .tools { gap: 0.25rem; }
  .tools button { flex: 1; flex-direction: column; gap: 0.1rem; max-width: 6rem; height: auto; padding: 0.35rem 0; font-size: 0.72rem; }
}

/* The rock comes first, and the page scrolls. A large phone that's held sideways is wide enough for
   the notes to go beside the rock, but too short for the tools to fit under it. */
@media (max-width: 52rem), (max-width: 956px) and (max-height: 440px) {
  .page {
    grid-template: "top" auto "rock" min(68dvh, 140vw) "tools" auto "side" auto / minmax(0, 1fr);
    height: auto;
  }

  .top { padding: 0.6rem 0.9rem 0.2rem; }
  .top h1 { font-size: 1.35rem; }
  .notes { border-top: 1px solid var(--line); border-left: none; }
}
