header { display: flex; flex-wrap: wrap; align-items: center; gap: 8px 12px; padding: 10px 0 }
h1 { margin: 0 auto 0 0; font-size: 1.5rem; font-style: italic; font-weight: 500 }
nav { display: flex; flex-wrap: wrap; gap: 4px }

.stop {
  position: relative;
  min-width: 32px;
  min-height: 32px;
  height: 32px;
  padding: 0 6px;
  border: 1px solid var(--line);
  border-radius: 16px;
  background: none;
  color: var(--dim);
}

.stop:hover { color: var(--ink); border-color: var(--dim) }
.stop[aria-current] { background: var(--ink); color: var(--night) }
.stop.solved { border-color: var(--gold); color: var(--gold) }
.stop.solved[aria-current] { background: var(--gold); color: var(--night) }
.star { position: absolute; inset: -7px -3px auto auto; display: flex }
.star :global(svg) { width: 16px; height: 16px; fill: var(--gold); stroke: var(--night) }
.open-sea { padding-inline: 12px }

@media (max-width: 600px) {
  nav { flex: 100%; flex-wrap: nowrap; gap: 2px }
  .stop { flex: 1 1 auto; min-width: 22px; padding: 0 4px; font-size: 0.8rem; white-space: nowrap }
}
