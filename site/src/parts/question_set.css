.time-bar {
  display: flex;
  min-height: 3.3rem;
  overflow: hidden;
  border: 1px solid var(--border);
  border-radius: calc(var(--radius) + 2px);
  background: repeating-linear-gradient(-45deg, var(--card) 0 6px, var(--secondary) 6px 12px);
}

.time-bar div {
  display: grid;
  align-content: center;
  min-width: 0;
  padding: 0 0.6rem;
  border-inline-end: 2px solid var(--card);
  background: var(--band-tint);
  color: var(--band-ink);
  line-height: 1.25;
  transition: width 0.2s;
}

.time-bar b, .time-bar small {
  overflow: hidden;
  color: inherit;
  font-size: 0.85rem;
  text-overflow: ellipsis;
  white-space: nowrap;
}

.coverage, .facts { --gap: 0.35rem; flex-wrap: wrap }

.question { --gap: 0.7rem; break-inside: avoid }
.question > * { margin: 0 }
.question header { display: flex; flex-wrap: wrap; gap: 0.4rem 0.7rem; align-items: center }
.question header div { flex: 1 1 11rem }
.question :global(details) { border: 0 }
.question h3 { margin: 0 }
.question h3 a { color: inherit; text-decoration: none }
.question h3 a:hover { text-decoration: underline }

.place {
  display: grid;
  place-items: center;
  width: 2rem;
  height: 2rem;
  border-radius: 50%;
  background: var(--band-tint);
  color: var(--band-ink);
  font-weight: 700;
}
