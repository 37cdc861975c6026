footer { display: grid; gap: 1.75rem; padding-block: clamp(2.5rem, 6vw, 4rem); border-top: 1px solid var(--rule) }
h2 { font-size: clamp(1.6rem, 3.5vw, 2.25rem) }
h3 { font-size: 1.3rem }

ol {
  display: grid;
  grid-template-columns: repeat(auto-fit, minmax(14rem, 1fr));
  gap: 1.5rem 2.5rem;
  margin: 0;
  padding: 0;
  list-style: none;
}

li { display: grid; gap: 0.4rem; align-content: start; margin: 0; padding-top: 0.9rem; border-top: 3px solid var(--foreground) }
.small-print { max-width: 48rem; color: var(--muted-foreground); font-size: 0.85rem }
