/* The table takes its width from the column that it's in, and its cells make do. */
:global(.stock) { margin-inline: 0; padding-inline: 0 }
:global(.stock table) { width: 100%; min-width: 0; table-layout: fixed }
:global(.stock :is(th, td)) { width: auto; min-width: 0; padding-inline: 0.5rem 0 }
:global(.stock :is(th, td):first-child) { width: 28%; padding-inline-start: 0 }

.gauge {
  display: inline-flex;
  gap: 0.5rem;
  max-width: calc(100% + 0.5rem);
  align-items: center;
  padding: 0.15rem 0.5rem;
  margin-inline-start: -0.5rem;
  border-radius: var(--radius);
  color: var(--primary-text);
  font-variant-numeric: tabular-nums;
  white-space: nowrap;
}

.gauge.short { background: var(--warning-soft); color: var(--warning) }
.gauge.out { background: var(--destructive-soft); color: var(--destructive) }

.pips { display: inline-flex; gap: 2px; overflow: hidden }

.pips i {
  width: 0.5rem;
  height: 0.85rem;
  border: 1px solid;
  border-radius: 2px;
  background: currentColor;
}

.pips i.hollow { background: none }

@media (width < 30rem) {
  .pips { display: none }
}
