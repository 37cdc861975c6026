figure { display: grid; gap: 0.75rem; margin: 0; container-type: inline-size }

figcaption {
  display: flex;
  flex-wrap: wrap;
  gap: 0.25rem 1rem;
  align-items: baseline;
  color: var(--foreground);
  font-size: 0.95rem;
}

strong { margin-inline-end: auto }
.key { color: var(--muted-foreground); font-size: 0.85rem }
.key::before { content: ""; display: inline-block; margin-inline-end: 0.4rem; vertical-align: middle }
.law-key::before { width: 1.1rem; height: 2px; background: var(--foreground) }

.chart { display: grid; grid-template-columns: auto minmax(0, 1fr); gap: 0.3rem; font-size: clamp(0.6rem, 3cqi, 0.85rem) }
.row-names { display: grid; align-content: end; color: var(--muted-foreground) }

ol {
  display: grid;
  grid-template-columns: repeat(9, minmax(0, 1fr));
  margin: 0;
  padding: 0;
  list-style: none;
}

li {
  position: relative;
  display: grid;
  margin: 0;
  font-variant-numeric: tabular-nums;
  text-align: center;
  white-space: nowrap;
}

.observed { font-weight: 600 }
.expected { color: var(--muted-foreground) }
.numeral { padding-top: 0.2rem; font: 700 1.3rem / 1.3 var(--font-sans) }

.plot {
  position: relative;
  height: 11rem;
  border-bottom: 1px solid var(--muted-foreground);
}

.bar { position: absolute; inset: auto 16% 0; border-radius: 4px 4px 0 0; background: var(--digit) }
.yours, .yours-key::before { background: color-mix(in srgb, var(--foreground) 36%, var(--background)) }
.yours { position: absolute; inset: auto 12% 0 68%; border-radius: 3px 3px 0 0 }
.yours-key::before { width: 0.5rem; height: 0.8rem; border-radius: 2px }
.yours + .bar { inset-inline: 12% 35% }
.law { position: absolute; inset-inline: 6%; height: 2px; translate: 0 50%; background: var(--foreground) }

@media (prefers-reduced-motion: no-preference) {
  .bar, .yours, .law { transition: height 0.3s, bottom 0.3s }
}
