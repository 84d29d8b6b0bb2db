.lanes { display: flex; flex-direction: column; height: var(--plot-height) }
.lane { display: grid; grid-template: minmax(0, 1fr) / var(--label-width, 8.2em) minmax(0, 1fr); flex-basis: 0; gap: 8px; min-height: 0; font-size: 0.74rem }
p { display: flex; align-items: center; gap: 6px; margin: 0; color: var(--dim); line-height: 1 }
b { color: var(--buoy); font-size: 0.85rem }
svg { width: 100%; height: 100%; overflow: visible }
polyline, .dot { fill: none; stroke: var(--buoy); stroke-width: 1.5; stroke-linejoin: round; vector-effect: non-scaling-stroke }
.dot { stroke-width: 8; stroke-linecap: round }
.echo { opacity: 0.5 }
.echo polyline { stroke-dasharray: 2 2 }
.sum { --buoy: var(--ink) }
.sum svg { border-radius: 8px; background: #06131f }
.sum polyline { stroke-width: 2 }

@media (min-width: 601px) { .has-echoes { --label-width: 13.5em } }
@media (max-width: 600px) { .has-echoes { height: 200px } }
