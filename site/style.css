@import "stet/look";

@palette { color: #f2d488; gray: cool }

:root {
  --font-heading: "Iowan Old Style", "Palatino Linotype", Palatino, Georgia, "Liberation Serif", serif;
  --font-size: 15px;
  --radius: 10px;
  --night: #0a141b;
  --raised: #12222a;
  --line: #273c44;
  --moon: #f3eedd;
  --mist: #a3b8b8;
  --gold: #f2d488;
}

html, body { background: var(--night); }

.night {
  --background: var(--night);
  --card: var(--raised);
  --popover: var(--raised);
  --secondary: #1b313b;
  --accent: #27424e;
  --border: var(--line);
  color: var(--moon);
}

/* The meadow is as large a square as will fit beside the panel. */
.game {
  --side: max(18rem, min(100dvh - 2.5rem, 100vw - 29rem));
  --top: max(1.25rem, (100dvh - var(--side)) / 2);
  display: grid;
  grid-template: "stage masthead" auto "stage panel" 1fr / var(--side) 24rem;
  gap: 1rem 2rem;
  justify-content: center;
  padding: var(--top) 1rem 1.25rem;
}

/* The page moves up if a review needs the room. */
.game:has(.review) { padding-top: clamp(1.25rem, 100dvh - 44rem, var(--top)); }

.masthead { grid-area: masthead; display: flex; align-items: start; }
.masthead hgroup { flex: 1; }
.masthead h1 { font-size: 1.75rem; font-style: italic; font-weight: 500; color: var(--gold); white-space: nowrap; }
.masthead p { margin: 0; color: var(--mist); }

.stage {
  grid-area: stage;
  position: relative;
  display: grid;
  align-self: start;
  aspect-ratio: 1;
  overflow: hidden;
  overflow: clip;
  border-radius: 18px;
  box-shadow: 0 0 0 1px var(--line);
  user-select: none;
  -webkit-user-select: none;
}

.stage canvas { position: absolute; inset: 0; width: 100%; height: 100%; }
.stage .ground { transform-origin: 0 0; }
.stage .air { pointer-events: none; }
.stage .ready { cursor: crosshair; touch-action: none; }

/* Each new year dawns through this. */
.winter {
  position: absolute;
  inset: 0;
  display: grid;
  place-items: center;
  background: radial-gradient(#24404f, var(--night));
  font: italic 3.5rem var(--font-heading);
  opacity: 0;
  pointer-events: none;
}

@media (prefers-reduced-motion: no-preference) {
  .winter { animation: thaw 1.2s ease-in-out; }
  .demonstration { animation: demonstrate 3.5s ease-in-out 3; }
}

@keyframes thaw {
  0%, 25% { opacity: 1; }
}

/* It stays in sight if the meadow's foot is off the screen, as it may be once a phone is turned. */
.refusal {
  position: sticky;
  bottom: 0.9rem;
  place-self: end center;
  margin: 0 0.75rem 0.9rem;
  padding: 0.55rem 1rem;
  border: 1px solid #f2d48866;
  border-radius: 1.2rem;
  background: #0a141be0;
  text-align: center;
  pointer-events: none;
}

.panel { grid-area: panel; min-width: 0; }
.panel, .panel section { display: flex; flex-direction: column; gap: 1rem; }
.panel p, .panel h2 { margin: 0; }
.panel h2 { font: 500 1.6rem/1.25 var(--font-heading); letter-spacing: 0; }

.years { display: flex; justify-content: space-between; margin: 0; padding: 0; list-style: none; }

.years li {
  display: grid;
  place-items: center;
  width: 2.6rem;
  height: 2.6rem;
  margin: 0;
  border: 2px dotted #3d565e;
  border-radius: 50%;
  color: var(--mist);
}

.years li[aria-current="step"] { border-color: var(--gold); color: var(--gold); box-shadow: 0 0 16px #f2d48830; }
.years li:has(b) { border: 0; }

/* A year's ring is filled as far around as its score. */
.years b {
  display: grid;
  place-items: center;
  place-self: stretch;
  border-radius: 50%;
  background:
    radial-gradient(closest-side, var(--night) 83%, transparent 87%),
    conic-gradient(var(--gold) var(--share), var(--line) 0);
  color: var(--moon);
}

/* It's as tall without its button, so a pick can't bring on a scroll bar that moves the meadow. */
.basket { display: flex; gap: 0.5rem; align-items: center; justify-content: space-between; height: 2.75rem; color: var(--mist); }
.basket b { color: var(--moon); font-variant-numeric: tabular-nums; }
.basket span { white-space: nowrap; }
.basket button:hover { background: var(--accent); }

.omen { font: italic 1.15rem/1.45 var(--font-heading); color: var(--mist); }
.aside { color: var(--mist); }

.task { display: flex; gap: 1rem; align-items: center; padding: 1rem; border-radius: 14px; background: var(--raised); }
.task svg { flex: none; width: 7rem; }
.task p { color: var(--mist); }
.task strong { display: block; margin-bottom: 0.3rem; color: var(--moon); }
.demonstration { fill: none; stroke: var(--moon); stroke-width: 2; stroke-dasharray: 1; }

@keyframes demonstrate {
  0%, 15% { stroke-dashoffset: 1; }
  70%, 100% { stroke-dashoffset: 0; }
}

.kinds { display: grid; grid-template-columns: repeat(4, 1fr); margin: 0; padding: 0; list-style: none; }
.kinds li { display: grid; justify-items: center; margin: 0; }
.kinds svg { width: 4rem; }
.kinds small { color: var(--mist); }

.verdict { display: flex; align-items: center; gap: 1rem; }
.verdict strong { font: 500 4rem/1 var(--font-heading); font-variant-numeric: lining-nums; color: var(--gold); }
.verdict p { color: var(--mist); }

.faults { display: grid; gap: 0.25rem; width: auto; padding: 0; border: 0; background: none; box-shadow: none; }

.faults [role="tab"] {
  display: flex;
  gap: 0.8rem;
  align-items: center;
  height: auto;
  margin: 0;
  padding: 0.45rem 0.9rem;
  border: 1px solid transparent;
  border-radius: var(--radius);
  background: var(--raised);
  box-shadow: none;
  color: var(--moon);
  text-align: start;
  white-space: normal;
}

.faults [role="tab"]:hover { border-color: var(--line); background: #182c35; }
.faults [role="tab"][aria-selected="true"] { border-color: var(--mist); background: #1b313b; }
.swatch { flex: none; width: 1.25rem; height: 1.25rem; border: 4px solid; border-radius: 50%; }
.swatch.all { color: var(--moon); }
.finding { flex: 1; font-weight: 600; line-height: 1.35; }
.finding small { font-size: 0.85rem; font-weight: 400; color: var(--mist); }
.cost { font-size: 1.15rem; font-variant-numeric: tabular-nums; }
.caption { min-height: 3lh; margin: 0; padding: 0; color: var(--mist); }
.onward { min-height: 2.8rem; font-size: 1rem; }

.ending [tabindex="-1"] { outline: none; }
.ledger { width: auto; max-width: 100%; margin-inline: 0; padding-inline: 0; }
.ledger, .ledger * { background: none; }
.ledger th, .ledger td { height: auto; padding: 0.4rem 0.3rem; }
.ledger td:last-child { font-weight: 700; }
.choices { display: flex; flex-wrap: wrap; gap: 0.5rem; }
.choices button { flex: auto; min-height: 2.8rem; }
.choices button:not(.primary):hover { background: var(--accent); }

/* The journal fills the window, and scrolls by itself, so the game keeps its place underneath. */
:root:has(.journal) { overflow: hidden; }

.journal {
  display: block;
  inset: 0;
  width: auto;
  max-width: none;
  height: auto;
  max-height: none;
  margin: 0;
  padding: 0;
  border: 0;
  border-radius: 0;
  background: var(--night);
  box-shadow: none;
  color: var(--moon);
  animation: none;
  transition: none;
}

.journal .masthead { gap: 0; margin: 0; }
.journal .masthead button { margin: 0; }
.journal [tabindex="-1"] { outline: none; }
.contents { display: grid; grid-template-columns: minmax(0, 1fr); gap: 1.5rem; max-width: 56rem; margin-inline: auto; padding: 1.25rem clamp(0.5rem, 4vw - 0.35rem, 2rem) 2rem; }
.contents .masthead { grid-area: auto; }
.contents section { display: grid; grid-template-columns: minmax(0, 1fr); gap: 0.75rem; }
.contents p, .contents h2 { margin: 0; }
.contents h2 { font: 500 1.4rem/1.25 var(--font-heading); letter-spacing: 0; }

.chart-and-means { display: grid; grid-template-columns: minmax(0, 1fr) 20rem; gap: 1rem 2rem; }
.means { display: grid; grid-template-columns: minmax(0, 1fr); gap: 0.4rem; align-content: start; }
.means .omen { margin-top: 0.4rem; color: var(--gold); }
.means .ledger td:last-child { font-weight: 400; }
.better { font-weight: 700; color: var(--gold); }
.kind { display: inline-flex; gap: 0.4rem; align-items: center; }
.kind .swatch { width: 0.8rem; height: 0.8rem; border-width: 3px; }

.chart {
  display: grid;
  grid-template: "legend legend legend" auto "up scale bars" 10rem ". . along" auto / auto auto minmax(0, 1fr);
  column-gap: 0.4rem;
  margin: 0;
  padding: 0.75rem 1rem 0.6rem 0.5rem;
  border-radius: 14px;
  background: var(--raised);
}

.chart small { font-size: 0.8rem; color: var(--mist); }
.chart :is(ul, ol, li) { margin: 0; padding: 0; list-style: none; }
.chart .legend { grid-area: legend; display: flex; flex-wrap: wrap; gap: 0 0.75rem; justify-content: center; margin-bottom: 1rem; font-size: 0.85rem; }
.up { grid-area: up; writing-mode: vertical-rl; rotate: 180deg; text-align: center; }
.along { grid-area: along; margin-top: 1.5rem; text-align: center; }
.scale { grid-area: scale; display: grid; align-content: space-between; justify-items: end; }
.scale small { line-height: 0; }

.bars {
  grid-area: bars;
  display: flex;
  background: linear-gradient(var(--line) 1px, transparent 0) 0 0 / 100% 25%;
  box-shadow: 0 1px var(--mist);
}

.bars li { position: relative; display: flex; flex: 1; justify-content: center; min-width: 0; }
.bars small { position: absolute; top: calc(100% + 0.25rem); }
.bar { display: flex; flex-direction: column-reverse; width: min(70%, 2.5rem); }

.entries { display: grid; gap: 0.35rem; margin: 0; padding: 0; list-style: none; }
.entries li { display: flex; align-items: center; margin: 0; padding-right: 0.35rem; border-radius: var(--radius); background: var(--raised); }

.entry {
  display: grid;
  flex: 1;
  grid-template: "total place costs" / 3.6rem 1fr minmax(0, 22rem);
  gap: 0.15rem 0.75rem;
  align-items: center;
  min-width: 0;
  padding: 0.55rem 0.25rem 0.55rem 0.9rem;
  border-radius: var(--radius);
  text-align: start;
}

.entry:hover { background: #182c35; }
.entry strong { grid-area: total; font: 500 2rem/1 var(--font-heading); font-variant-numeric: lining-nums; color: var(--gold); }
.entry small { color: var(--mist); }
.place { grid-area: place; display: flex; flex-wrap: wrap; gap: 0 0.5rem; align-items: center; }
.place b { flex-basis: 100%; }
.costs { grid-area: costs; display: grid; grid-template-columns: repeat(4, 1fr); font-variant-numeric: tabular-nums; }
.costs > span { display: grid; line-height: 1.3; }

.years button { display: grid; grid-template: 1fr / 1fr; place-self: stretch; min-height: 0; border-radius: 50%; }
.years [aria-current="step"] button b { color: var(--gold); }
.ledger .row-link { display: inline-flex; gap: 0.2rem; align-items: center; min-height: 0; color: var(--gold); text-decoration: none; }
.ledger tr:has(.row-link):hover { background: var(--raised); }
.steps { display: grid; grid-template-columns: 3rem 1fr 3rem; gap: 0.5rem; }
.steps button:not(.primary):hover { background: var(--accent); }

/* The way out stays in reach, however long the list is. */
@media (min-height: 30rem) {
  .journal:has(.contents) { scroll-padding-top: 5.5rem; }
  .journal .contents .masthead { position: sticky; top: 0; z-index: 1; margin: -0.6rem -0.3rem; padding: 0.6rem 0.3rem; background: var(--night); }
}

@media (max-width: 42rem) {
  .chart-and-means { grid-template-columns: minmax(0, 1fr); }
  .entry { grid-template: "total place" "costs costs" / 3.6rem 1fr; }
}

/* The words are larger on a touch screen. */
@media (pointer: coarse) {
  .panel .review { gap: 0.8rem; }
}

@media (max-height: 45rem) {
  .caption { order: 1; }
}

@media (max-aspect-ratio: 1 / 1), (max-width: 47rem) {
  .game, .game:has(.review) {
    grid-template: "masthead" "stage" "panel" / minmax(0, max(20rem, 66svh));
    gap: 0.75rem;
    padding: 0.75rem 0.5rem 1.5rem;
  }

  .masthead h1 { font-size: min(1.4rem, 6.2vw); }
  .panel, .panel section { gap: 0.65rem; }
  .verdict strong { font-size: 3rem; }
  .panel .verdict h2 { font-size: 1.3rem; }
  .brief .task { order: -1; padding: 0.6rem; }
  .task svg { width: 5rem; }
}

/* On a phone that's held sideways, the meadow may fill the height, so the basket stands beside it. */
@media (orientation: landscape) and (max-width: 47rem) and (max-height: 36rem) {
  .game { position: relative; }

  .basket {
    position: absolute;
    grid-area: stage;
    inset: 0 auto 0 100%;
    flex-direction: column;
    justify-content: center;
    width: calc((100vw - 100%) / 2 - 0.5rem);
    height: auto;
    padding-left: 0.5rem;
    text-align: center;
  }

  .basket button { padding-inline: 0.4rem; }
}

/* On a small screen, the review is packed up next to the diagram that it explains. */
@media (max-aspect-ratio: 1 / 1), (max-width: 47rem), (max-height: 40rem) {
  .panel .review { order: -1; gap: 0.35rem; }
  .review .verdict strong { font-size: 2.6rem; }
  .review .verdict h2 { font-size: 1.2rem; }
  .review .verdict p, .sharing { font-size: 0.8rem; line-height: 1.25; }
  .faults { grid-template-columns: 1fr 1fr; }

  .faults [role="tab"] {
    display: grid;
    grid-template-columns: auto 1fr auto;
    gap: 0 0.45rem;
    align-content: start;
    min-height: 0;
    padding: 0.15rem 0.5rem 0.25rem;
  }

  .faults [role="tab"]:first-child { grid-column: span 2; }
  .swatch { width: 0.8rem; height: 0.8rem; border-width: 3px; }
  .finding { display: contents; }
  .finding small { grid-area: 2 / 1 / auto / -1; font-size: 0.75rem; line-height: 1.2; }
  .cost { font-size: 1rem; line-height: 1.25; }
  .caption { order: 1; }
  .onward { min-height: 2.5rem; margin-block: 0.2rem; }
}

/* Above a review, the close-up takes the height that the rest can spare. */
@media (max-aspect-ratio: 1 / 1) {
  .game:has(.review) .stage { justify-self: center; width: clamp(10rem, 100svh - 24rem, 100%); }
}

/* On a phone that's held sideways, the review is beside the close-up, under a title in small print. */
@media (orientation: landscape) and (max-width: 47rem), (orientation: landscape) and (max-height: 40rem) {
  .game:has(.review) {
    grid-template: "stage masthead" auto "stage panel" 1fr / minmax(0, var(--side)) min(24rem, 62vw);
    row-gap: 0.15rem;
    padding-top: clamp(0.25rem, 100dvh - 20rem, var(--top));
  }

  .game:has(.review) .masthead { align-items: center; }
  .game:has(.review) .masthead button { margin-block: -0.25rem; }
  .game:has(.review) h1 { font-size: 1.1rem; line-height: 1.15; }
  .game:has(.review) .masthead p { font-size: 0.8rem; line-height: 1.15; }
}
