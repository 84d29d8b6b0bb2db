.beats { position: relative; display: grid; grid-auto-columns: minmax(0, 1fr); grid-auto-flow: column; gap: 4px; height: var(--plot-height) }

.beat {
  display: grid;
  grid-template: minmax(0, 1fr) 2.4em / minmax(0, 1fr);
  gap: 0;
  height: 100%;
  min-height: 0;
  padding: 4px 0;
  border: 1px solid transparent;
  border-radius: 8px;
  background: #06131f;
  font-size: 0.78rem;
}

.beat:hover { border-color: var(--line) }
.beat[aria-pressed="true"] { border-color: var(--note, var(--dim)) }
svg { width: 100%; height: 100% }
polygon, rect { fill: var(--note, var(--dim)); stroke: var(--note, var(--dim)); vector-effect: non-scaling-stroke }
.caption { display: grid; place-content: center; line-height: 1.15; text-align: center; white-space: normal }
.caption span { color: var(--note, var(--dim)) }
.playhead { position: absolute; inset-block: 0; width: 1.5px; background: var(--ink); pointer-events: none }
