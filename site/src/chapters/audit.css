/* The result runs down beside both the paste box and the wheel. */
.desk { grid-template-rows: auto 1fr }
.stack { --gap: 1.25rem; grid-row: span 2 }

.waiting { display: grid; gap: 1rem; padding-block: 1.5rem }
.waiting h3 { font-size: 1.4rem }
.waiting ul { display: grid; gap: 0.6rem; margin: 0 }

.tally { display: flex; flex-wrap: wrap; gap: 0.5rem clamp(1.25rem, 4vw, 2.75rem); margin: 0 }
.tally div { display: block }
.tally dt { color: var(--muted-foreground); font-size: 0.85rem }
.tally dd { margin: 0; font-size: 1.75rem; font-weight: 600; line-height: 1.2 }

.checks { display: grid; gap: 0.5rem; margin: 0; padding: 0; list-style: none; font-size: 0.95rem }
.checks li { display: grid; grid-template-columns: 1.1rem minmax(0, 1fr); gap: 0.6rem; margin: 0; overflow-wrap: anywhere }
.checks :global(svg) { margin-top: 0.25em; color: var(--muted-foreground) }
.checks .met :global(svg) { color: light-dark(#1d7f58, #56c596) }

.aside, .statistics { padding-top: 1rem; border-top: 1px solid var(--rule) }
.aside div { display: grid; flex: 1 1 14rem; gap: 0.4rem }
.statistics { color: var(--muted-foreground); font-size: 0.85rem }
.note { align-self: start; justify-self: start }

/* An amount can be of any length. */
.aside p, .set-aside { max-width: 100%; overflow-wrap: anywhere }
.set-aside { height: auto; white-space: normal }
