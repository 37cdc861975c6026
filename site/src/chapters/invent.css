form { display: grid; grid-template-columns: minmax(0, 1fr) auto; gap: 0.5rem; align-items: end; max-width: none }
form button { align-self: end }
form p { grid-column: 1 / -1 }

.slots {
  display: grid;
  grid-template-columns: repeat(auto-fill, minmax(6.5rem, 1fr));
  gap: 0 0.9rem;
  margin: 0;
  padding: 0;
  list-style: none;
  outline: none;
}

.slots li { display: grid; align-items: center; height: 2.4rem; margin: 0; border-bottom: 1px solid var(--rule) }
.slots button { display: flex; justify-content: space-between; align-items: center; gap: 0; min-width: 0; height: 100% }
.slots button :global(.written) { overflow: hidden; text-overflow: ellipsis }
.slots button :global(svg) { flex: none; width: 0.8rem; opacity: 0.35 }
.slots button:is(:hover, :focus-visible) :global(svg) { opacity: 1 }
.vacant { color: var(--muted-foreground); font-size: 0.75rem }

.result { --gap: 1.25rem }
.result [role="status"] { display: grid; gap: 0.75rem }
