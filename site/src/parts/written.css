.written { font-variant-numeric: tabular-nums; white-space: nowrap }

mark {
  margin-inline: 0.05em;
  padding: 0.05em 0.18em;
  border-radius: 0.22em;
  background: var(--digit);
  color: var(--night);
  font-weight: 700;
}
