@import "stet/look";

@palette { color: #5fd8c8; gray: cool }

:root {
  --font-heading: "Iowan Old Style", "Palatino Linotype", Palatino, Georgia, serif;
  --font-size: 15px;
  --radius: 10px;
  --night: #040d17;
  --panel: #0a1b2b;
  --line: #1c364b;
  --ink: #e3f1f7;
  --dim: #93afc1;
  --good: #7fe3b4;
  --bad: #ff9285;
  --gold: #ffd98a;
}

:root, .dark {
  --background: var(--night);
  --foreground: var(--ink);
  --card: var(--panel);
  --popover: var(--panel);
  --border: var(--line);
  --muted-foreground: var(--dim);
}

h1, h2 { font-family: var(--font-heading) }

/* A buoy has the same color wherever it's shown, and so does a note. */
.buoy-0 { --buoy: #ffc861 }
.buoy-1 { --buoy: #ff8f6b }
.buoy-2 { --buoy: #c9e86a }
.buoy-3 { --buoy: #c7adff }
.note-low { --note: #5aa0ff }
.note-middle { --note: #3fe0c0 }
.note-high { --note: #ff7cc0 }

.panel { background: var(--panel); border: 1px solid var(--line); border-radius: 12px }

/* While a buoy is held, another finger mustn't change a setting, or split the drag's step of Undo. */
.locked { pointer-events: none }

.threshold { stroke: var(--gold); stroke-dasharray: 3 4; opacity: 0.75; vector-effect: non-scaling-stroke }

/* The chart is twice as wide as it's high, so this width lets the plots fit under it. */
.page { max-width: max(1040px, 2 * (100dvh - 325px) + 410px); margin: 0 auto; padding: 0 20px 10px }

/* Neither a scroll bar that comes or goes, nor the browser's own scrolling to follow something
   further down, may move the toolbar from under the pointer. */
@media (min-width: 601px) { html { scrollbar-gutter: stable } }
html:has(.toolbar:focus-within) { overflow-anchor: none }

.game {
  display: grid;
  grid-template: "sea brief" auto "sea toolbar" auto "sea controls" 1fr / minmax(0, 1fr) 350px;
  gap: 12px 20px;
  align-items: start;
}

.game > .sea { grid-area: sea; display: grid; grid-template-columns: minmax(0, 1fr); gap: 10px }
.lookout { display: grid; grid-template-columns: minmax(0, 1fr); align-items: start; gap: 10px }
.game > .brief { grid-area: brief }
.game > .toolbar { grid-area: toolbar }
.game > .desk { grid-area: controls; display: grid; gap: 10px }

@media (max-width: 900px) {
  .page { padding: 0 10px 16px }
  .game { display: flex; flex-direction: column; align-items: stretch; gap: 8px }
  .game > .sea { display: contents }
}

/* The chart is pinned here, and a box round it would scroll it away. */
@media (max-width: 900px) and (orientation: portrait) { .lookout { display: contents } }

/* There's no room for a tip under the chart, so it goes beside it. */
@media (max-height: 560px) and (orientation: landscape) {
  .lookout:has(#tip) { grid-template-columns: repeat(2, minmax(0, 1fr)) }
}
