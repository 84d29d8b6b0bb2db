.slider {
  display: grid;
  grid-template-columns: 3.7em 24px minmax(0, 1fr) 24px 4em;
  align-items: center;
  color: var(--dim);
  font-size: 0.78rem;
}

.slider input { width: 100%; min-width: 0; height: 24px; min-height: 0; margin: 0; appearance: none; background: none }
.slider input::-webkit-slider-runnable-track { height: 4px; border-radius: 2px; background: #2d4c64 }
.slider input::-moz-range-track { height: 4px; border-radius: 2px; background: #2d4c64 }
.slider input::-moz-range-progress { background: none }
.slider input::-webkit-slider-thumb { appearance: none; width: 16px; height: 16px; margin-top: -6px; border: 0; border-radius: 50%; background: var(--buoy); box-shadow: none }
.slider input::-moz-range-thumb { width: 16px; height: 16px; border: 0; border-radius: 50%; background: var(--buoy) }
.slider input:focus-visible { border-radius: 6px; outline: 2px solid var(--buoy); outline-offset: -1px }
.slider button { height: 24px; min-height: 0; padding: 0; font-size: 1rem; text-align: center; touch-action: manipulation }
.slider button:hover { color: var(--ink) }

.reading { color: var(--ink); font-variant-numeric: tabular-nums; text-align: end; white-space: nowrap }

@media (pointer: coarse) { .slider input, .slider button { height: 34px } }
