.training { columns: 14rem }
.family { display: grid; gap: 0.25rem; padding-bottom: 0.9rem; break-inside: avoid }
.variant { margin-inline-start: 1.5rem }
