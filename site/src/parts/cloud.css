.dots { fill: none; stroke: var(--digit); stroke-width: 4; stroke-linecap: round }
.marked { stroke: #fff }

.callout circle { fill: none; stroke: #fff; stroke-width: 1.5 }

.callout text {
  fill: #fff;
  font: 700 15px var(--font-sans);
  text-anchor: middle;
  stroke: var(--night);
  stroke-width: 5;
  stroke-linejoin: round;
  paint-order: stroke;
}

/* A label waits for its dots to arrive. */
@media (prefers-reduced-motion: no-preference) {
  .callout { animation: appear 0.3s 0.5s backwards }
}

@keyframes appear {
  from { opacity: 0 }
}
