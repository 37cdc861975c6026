.ring { fill: none; stroke: #fff; stroke-width: 2 }
.stack { --gap: 1.5rem }

.transport {
  display: grid;
  grid-template-columns: minmax(0, 1fr) auto;
  gap: 1.25rem;
  align-items: center;
  font-variant-numeric: tabular-nums;
}
