.families { display: grid; grid-template-columns: repeat(auto-fill, minmax(9.5rem, 1fr)); gap: 0.4rem }

.families > * {
  display: grid;
  padding: 0.4rem 0.6rem;
  border: 1px solid var(--border);
  border-radius: var(--radius);
  color: var(--muted-foreground);
  line-height: 1.3;
  text-decoration: none;
}

.families small { color: inherit }

.families [data-status="held"] { border-color: transparent; background: var(--primary); color: var(--primary-foreground) }
.families [data-status="booked"] { border: 1px dashed; background: var(--selected); color: var(--primary-text) }

.families:empty { display: none }
details { border: 0 }
