textarea {
  height: 11rem;
  field-sizing: fixed;
  font: 0.9rem / 1.5 ui-monospace, Menlo, Consolas, "Liberation Mono", monospace;
  white-space: pre;
}

.choices { display: flex; flex-wrap: wrap; gap: 0.75rem }
.choices label { flex: 1 1 8rem; min-width: 0; font-size: 0.9rem }
.choices label:first-child { flex-basis: 11rem }
.preview { display: flex; flex-wrap: wrap; gap: 0.25rem 0.9rem; overflow: hidden; font-size: 0.9rem }
.choices { padding-top: 1rem; border-top: 1px solid var(--rule) }
.examples span { flex-basis: 100%; font-size: 0.9rem }
