.dial { cursor: grab; touch-action: pan-y }
.dial:active { cursor: grabbing }
.footprint { fill: var(--digit) }
.hand { stroke: #fff; stroke-width: 2; stroke-linecap: round }
.hub { fill: #fff }
.knob { fill: var(--digit); stroke: #fff; stroke-width: 3 }

.stack { --gap: 1.5rem }
.headline { display: flex; flex-wrap: wrap; gap: 0.5rem; justify-content: space-between; align-items: center }
.price { font-size: clamp(1.4rem, 3.5vw, 2.4rem); font-weight: 600; line-height: 1.2; white-space: nowrap }
.sliders { display: grid; grid-template-columns: 1fr 1fr; gap: 1.5rem; font-variant-numeric: tabular-nums }
