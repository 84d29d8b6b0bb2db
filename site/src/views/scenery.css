.bank circle { fill: #e9d29a14; stroke: #f3dfaecc; stroke-width: 1.4; stroke-dasharray: 0.1 5; stroke-linecap: round }

.bank text {
  fill: #f3dfae;
  font: italic 11px var(--font-heading);
  text-anchor: middle;
  stroke: #04111fb0;
  stroke-width: 2.5;
  stroke-linejoin: round;
  paint-order: stroke;
}

.foot { fill: #1d2d3d; stroke: #6d8aa0; stroke-width: 0.7 }
.slope { fill: #2b3f52 }
.top { fill: #3c5368 }
