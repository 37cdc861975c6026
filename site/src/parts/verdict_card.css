/* A mismatch is amber, for a question. Nothing here is red. */
.verdict { --tone: var(--muted-foreground); border-top: 4px solid var(--tone) }
.follows, .within_chance { --tone: light-dark(#1d7f58, #56c596) }
.differs { --tone: light-dark(#a86a00, #eac54f) }

.summary, .spike { display: grid; grid-template-columns: 2rem minmax(0, 1fr); gap: 0.2rem 0.75rem }
.spike { padding-top: 1rem; border-top: 1px solid var(--rule) }
.sign, .numeral { display: grid; grid-row: span 2; place-items: center; height: 2rem }
.sign { color: var(--tone) }
.sign :global(svg) { width: 1.6rem; height: 1.6rem }
.numeral { border-radius: 6px; background: var(--digit); color: var(--night); font-size: 1.2rem; font-weight: 700 }

h3 { font-size: 1.4rem; line-height: 1.35 }
.cause { display: flex; flex-wrap: wrap; gap: 0.4rem; overflow-wrap: anywhere }
.cause p { flex-basis: 100% }
