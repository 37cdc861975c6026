svg { display: block; width: 100%; max-width: 33rem; margin-inline: auto; user-select: none }
text { dominant-baseline: central }

.disc { fill: var(--night) }
.wedge { fill: var(--digit); fill-opacity: 0.13; stroke: var(--night); stroke-width: 2 }
.rim { fill: none; stroke: var(--digit); stroke-width: 6 }
.track { fill: none; stroke: #fff; stroke-opacity: 0.2 }
.numeral { fill: var(--digit); font: 700 22px var(--font-sans); text-anchor: middle }

.lap {
  fill: #e7eaf5;
  font: 12px var(--font-sans);
  stroke: var(--night);
  stroke-width: 3;
  stroke-linejoin: round;
  paint-order: stroke;
}

@media (max-width: 30rem) {
  .lap { font-size: 15px }
}
