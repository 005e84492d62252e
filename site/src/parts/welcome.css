.welcome {
  display: flex;
  flex-wrap: wrap;
  gap: 0.5rem;
  align-items: center;
  max-width: none;
  margin-bottom: 1.5rem;
  padding: 0.75rem 1rem;
  border-radius: var(--radius);
  background: var(--selected);
}

.welcome p { flex: 1 1 22rem; max-width: none; margin: 0 }
.welcome .button { background: var(--card) }
