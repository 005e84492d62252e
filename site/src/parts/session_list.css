.sessions { margin: 0; padding: 0; list-style: none }

li {
  position: relative;
  display: flex;
  gap: 0.85rem;
  align-items: center;
  margin: 0 -0.5rem;
  padding: 0.55rem 0.5rem;
  border-radius: var(--radius);
}

li:hover { background: var(--muted) }
li .row { justify-content: end; --gap: 0.3rem }

.day {
  display: grid;
  flex: none;
  width: 2.9rem;
  overflow: hidden;
  border: 1px solid var(--border);
  border-radius: var(--radius);
  background: var(--card);
  text-align: center;
}

.day small {
  background: var(--selected);
  color: var(--primary-text);
  font-size: 0.68rem;
  font-weight: 600;
  text-transform: uppercase;
}

.day b { font-size: 1.15rem; line-height: 1.6 }

.about { display: grid; flex: 1; min-width: 0 }
.about a { color: inherit; font-weight: 600; text-decoration: none }
.when { color: var(--muted-foreground) }
.asks { color: var(--foreground) }

/* The link covers its whole row. */
.about a::after { content: ""; position: absolute; inset: 0 }
