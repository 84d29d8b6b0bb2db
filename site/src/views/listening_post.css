section { overflow: hidden }
.whales { display: flex; flex-wrap: wrap; gap: 0; margin: 0; border: 0; box-shadow: none }

.whales :global([role="tab"]) {
  display: block;
  flex: 1 1 150px;
  min-width: 0;
  height: auto;
  margin: 0;
  padding: 8px 10px;
  border: 0;
  border-radius: 0;
  background: #06131f;
  box-shadow: inset 0 -1px var(--line), 1px 0 var(--line), -1px 0 var(--line);
}

.whales :global([role="tab"][aria-selected="true"]) { background: none; box-shadow: inset 0 2px var(--ink) }

.forecast { --tone: var(--bad); display: grid; gap: 5px; font-weight: 400; line-height: 1.2; text-align: start }
.forecast.wanted { --tone: var(--good) }
.heading { display: flex; align-items: center; gap: 6px; color: var(--ink) }
.verdict { margin-inline-start: auto; color: var(--tone); font-size: 0.85rem }
.figures { color: var(--dim); font-size: 0.78rem; font-variant-numeric: tabular-nums }
.meter { position: relative; height: 5px; border-radius: 3px; background: var(--line) }
.meter span { display: block; height: 100%; border-radius: inherit; background: var(--tone) }
.meter::after { content: ""; position: absolute; inset: -3px auto -3px 50%; width: 2px; background: var(--ink) }

.plots { --plot-height: 146px; display: grid; grid-template-columns: minmax(0, 3fr) minmax(0, 7fr); gap: 12px 20px; margin: 0; padding: 8px 10px 10px }
.plots > div { margin: 0 }
header { display: flex; align-items: center; justify-content: space-between; gap: 6px; min-height: 24px; margin: -3px 0 3px }
h3 { margin: 0; font-size: 0.8rem; font-weight: 600 }
h3 small { margin-inline-start: 8px; color: var(--dim); font-size: inherit; font-weight: 400 }
.all-beats { flex: none; height: 24px; min-height: 0; padding: 0 8px; border: 1px solid var(--line); border-radius: 12px; font-size: 0.78rem }
.all-beats:hover { border-color: var(--dim) }
.all-beats[aria-pressed="true"] { background: var(--ink); color: var(--night) }

@media (min-width: 601px) { .plots:has(:global(#beat-2)) { grid-template-columns: minmax(17rem, 3fr) minmax(0, 7fr) } }
@media (max-width: 600px) { .plots { grid-template-columns: minmax(0, 1fr) } }

/* In one column, the sliders go between the tabs and the plots. */
@media (max-width: 900px) {
  section { display: contents }
  .whales { overflow: hidden; border: 1px solid var(--line); border-radius: 12px; background: var(--panel) }
  .plots { order: 1; border-radius: 12px; background: var(--panel) }
}
