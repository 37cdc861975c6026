.written { font-variant-numeric: tabular-nums; white-space: nowrap }

mark {
  margin-inline: 0.02em;
  padding: 0.02em 0.12em;
  border-radius: 0.22em;
  background: var(--digit);
  color: var(--night);
  font-weight: 700;
}
