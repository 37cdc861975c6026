.stack { --gap: 1.5rem }
.controls { gap: 0.75rem }

.habit { display: flex; flex-wrap: wrap; gap: 0.4rem 1rem; justify-content: space-between; align-items: center }
.habit + .habit { padding-top: 0.75rem; border-top: 1px solid var(--rule) }
.habit select { width: auto }
.choices { display: flex; gap: 0.4rem }

.lessons { display: grid; gap: 1rem; margin: 0 }
.lessons > div { display: block; padding-top: 1rem; border-top: 1px solid var(--rule) }

dt {
  display: flex;
  flex-wrap: wrap;
  gap: 0.25rem 1rem;
  justify-content: space-between;
  align-items: center;
  color: var(--foreground);
  font: 600 1.2rem var(--font-heading);
}

dt .badge { font-family: var(--font-sans) }
dd { margin: 0.35rem 0 0 }
