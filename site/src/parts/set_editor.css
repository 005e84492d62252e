.option {
  display: grid;
  gap: 0.4rem;
  width: 100%;
  justify-content: stretch;
  padding: 0.75rem;
  border: 1px solid var(--border);
  border-radius: var(--radius);
  text-align: start;
}

.option:hover { border-color: var(--ring); background: var(--selected) }
.option .row { flex-wrap: wrap }
