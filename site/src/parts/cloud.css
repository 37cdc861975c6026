.dots { fill: none; stroke: var(--digit); stroke-width: 4; stroke-linecap: round }
.marked { stroke: #fff }
