@import "stet/look";

@palette { color: #c8401f; gray: warm; buttons: ink }

:root {
  --font-size: 16px;
  --font-heading: "Iowan Old Style", "Palatino Linotype", Palatino, Georgia, "Liberation Serif", serif;
  --radius: 8px;
  --background: light-dark(#faf6ee, #12141c);
  --sheet: light-dark(#fffefb, #1b1e29);
  --rule: light-dark(#e2d9c6, #333849);
  --night: #151b2e;
  --page-width: 72rem;
  --gutter: clamp(1rem, 4vw, 2.5rem);
}

@media (prefers-reduced-motion: no-preference) {
  :root { scroll-behavior: smooth }
}

h1, h2, h3 { margin: 0; font-family: var(--font-heading); font-weight: 600; text-wrap: balance }
p { margin: 0 }
input[type="range"] { width: 100% }

/* Each digit keeps its color on the wheel, in the charts and in the amounts. */
.digit-1 { --digit: #f4694b }
.digit-2 { --digit: #f59a45 }
.digit-3 { --digit: #eac54f }
.digit-4 { --digit: #a5cc62 }
.digit-5 { --digit: #56c596 }
.digit-6 { --digit: #45bfd0 }
.digit-7 { --digit: #66a6f2 }
.digit-8 { --digit: #9d95f5 }
.digit-9 { --digit: #d68be0 }

.pair {
  display: grid;
  grid-template-columns: repeat(2, minmax(0, 1fr));
  gap: 1.5rem clamp(1.5rem, 4vw, 3.5rem);
  align-items: center;
}

.pair.from-top { align-items: start }

.pair > figure { display: grid; gap: 0.75rem; margin: 0 }
.pair > figure > figcaption:last-child { color: var(--muted-foreground); font-size: 0.9rem; text-align: center; text-wrap: balance }

.sheet {
  display: grid;
  grid-template-columns: minmax(0, 1fr);
  gap: 1rem;
  align-content: start;
  padding: clamp(1rem, 2.5vw, 1.5rem);
  border: 1px solid var(--rule);
  border-radius: 14px;
  background: var(--sheet);
}

.lesson {
  max-width: 46rem;
  padding-inline-start: 1.1rem;
  border-inline-start: 3px solid var(--primary-text);
  font: 1.2rem / 1.5 var(--font-heading);
}

@media (max-width: 50rem) {
  .pair { grid-template-columns: minmax(0, 1fr) }
}
