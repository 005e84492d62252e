.funnel { margin-top: 0.5rem }
.funnel h2 { margin-bottom: 0.4rem; font-size: 1rem }

summary { display: flex; gap: 0.75rem; align-items: center; font-weight: 400 }
summary > span { flex: 1 }

.tiles { display: flex; flex-wrap: wrap; gap: 3px }
.tiles i { width: 0.7rem; height: 0.95rem; border-radius: 2px; background: var(--input) }

[data-verdict="fresh"] .tiles i { background: var(--primary-text) }
[data-verdict="already_met"] .tiles i { background: var(--warning-mark) }
[data-verdict="retired"] .tiles i { background: var(--destructive) }

.funnel details { margin: 0 }
