.gauge {
  display: inline-flex;
  gap: 0.5rem;
  align-items: center;
  padding: 0.15rem 0.5rem;
  margin-inline-start: -0.5rem;
  border-radius: var(--radius);
  color: var(--primary-text);
  font-variant-numeric: tabular-nums;
  white-space: nowrap;
}

.gauge.short { background: var(--warning-soft); color: var(--warning) }
.gauge.out { background: var(--destructive-soft); color: var(--destructive) }

.pips { display: inline-flex; gap: 2px }

.pips i {
  width: 0.5rem;
  height: 0.85rem;
  border: 1px solid;
  border-radius: 2px;
  background: currentColor;
}

.pips i.hollow { background: none }

@media (width < 30rem) {
  .pips { display: none }
}
