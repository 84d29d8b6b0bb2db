.whale { --skin: #b4d3e6; cursor: pointer }
.whale.reached { --skin: var(--gold) }
.whale.sleeper { --skin: #6f86ab }
.whale.woken { --skin: #dc8f8b }

.body, .fin { fill: var(--skin); stroke: #04111f; stroke-width: 1.2; stroke-linejoin: round; transition: fill 0.4s }
.belly { fill: #fff; opacity: 0.4 }
.pleats { fill: none; stroke: #04111f; stroke-width: 0.6; opacity: 0.35 }
.lid { fill: none; stroke: #04111f; stroke-width: 1.5; stroke-linecap: round }
.pupil { fill: #04111f }

text {
  fill: var(--ink);
  font: italic 13px var(--font-heading);
  text-anchor: middle;
  stroke: #04111fd0;
  stroke-width: 3;
  stroke-linejoin: round;
  paint-order: stroke;
}

.snore { fill: var(--dim) }
.alarm { fill: var(--bad); font: 700 18px var(--font-sans) }

@media (max-width: 600px) { text { font-size: 20px } }

@media (prefers-reduced-motion: no-preference) {
  .swaying { animation: sway 3s ease-in-out infinite alternate }
  .sleeper .swaying { animation-duration: 5s }
  .snore { animation: snore 3s ease-out infinite }
}

@keyframes sway { from { rotate: -3deg } to { rotate: 4deg } }
@keyframes snore { from { opacity: 0 } 30% { opacity: 1 } to { opacity: 0.2; translate: 4px -9px } }
