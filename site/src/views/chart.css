.chart {
  position: relative;
  overflow: hidden;
  border-radius: 14px;
  background: #04111f;
  box-shadow: 0 0 0 1px var(--line);
  user-select: none;
}

#chart { position: relative; display: block; width: 100%; touch-action: none }

/* A finger can't scroll by the chart, so it has to leave some of a low window free. */
@media (max-height: 700px) { .chart { width: min(100%, 2 * 74svh); margin-inline: auto } }

.listener { fill: #ffffff14; stroke: #fff; stroke-width: 1.2; stroke-dasharray: 4 3 }

.front { fill: none; stroke: var(--buoy); stroke-width: 2; pointer-events: none }
.front.reflected { stroke-dasharray: 5 4 }

.buoy { cursor: grab; outline: none }
.buoy:active { cursor: grabbing }
#chart:has(.buoy:hover) .aimed-at .grip { fill-opacity: 0.4 }
.buoy:focus-visible .grip { stroke: #fff; stroke-width: 1.5 }
.buoy .grip { fill: var(--buoy); fill-opacity: 0.16 }
.buoy .float { fill: var(--buoy); stroke: var(--night); stroke-width: 2 }
.buoy text { fill: var(--night); font-size: 11.5px; font-weight: 700; text-anchor: middle }
.buoy.silent .float { fill: var(--night); stroke: var(--buoy) }
.buoy.silent text { fill: var(--buoy) }

.mark { stroke: var(--buoy); stroke-width: 2; pointer-events: none }
.mark line, .mark circle { stroke-dasharray: 4 3 }
.mark circle { fill: #040d1799 }
.mark text { fill: var(--buoy); stroke: none; font-size: 11.5px; font-weight: 700; text-anchor: middle }

@media (max-width: 600px) { .buoy > *, .place > * { scale: 1.7 } }

.answer { fill: none; stroke: var(--gold); pointer-events: none; transition: opacity 2s }
.answer circle { stroke-width: 2.5; vector-effect: non-scaling-stroke }
.answer.ended { opacity: 0 }

@media (prefers-reduced-motion: no-preference) {
  .answer circle { animation: ring 2.5s ease-out infinite backwards }
}

@keyframes ring { from { scale: 0 } to { scale: 7; opacity: 0 } }

@media (max-width: 900px) and (orientation: portrait) {
  .chart { position: sticky; top: 0; z-index: 1 }

  /* This is the chart's height, so that the focus is scrolled out from under it. */
  :global(html) { scroll-padding-top: 50vw }
}
