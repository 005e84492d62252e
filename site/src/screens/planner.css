.planner {
  display: grid;
  grid-template-columns: 22rem minmax(0, 1fr);
  gap: 2rem;
  align-items: start;
}

.no-set { border-color: var(--warning-mark); background: var(--warning-soft) }

@media (width < 68rem) {
  .planner { grid-template-columns: minmax(0, 1fr) }
}
