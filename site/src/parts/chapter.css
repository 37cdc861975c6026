section {
  display: grid;
  grid-template-columns: minmax(0, 1fr);
  gap: 1.75rem;
  padding-block: clamp(2.5rem, 6vw, 4rem);
  border-top: 1px solid var(--rule);
}

header {
  display: grid;
  grid-template-columns: auto minmax(0, 1fr);
  gap: 0.75rem 0.9rem;
  align-items: center;
  max-width: 48rem;
}

.ordinal {
  display: grid;
  place-items: center;
  width: 2.25rem;
  aspect-ratio: 1;
  border-radius: 50%;
  background: var(--foreground);
  color: var(--background);
  font-weight: 700;
}

h2 { font-size: clamp(1.6rem, 3.5vw, 2.25rem); line-height: 1.15 }
p { grid-column: 1 / -1; font-size: 1.1rem; line-height: 1.55 }
