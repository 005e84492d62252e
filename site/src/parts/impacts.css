.impact { --gap: 0.4rem }
.impact > *, .impact :is(h3, h4, p) { margin: 0 }
.impact .row, .impact .stack { --gap: 0.35rem }

.impact label { padding: 0.45rem 0.6rem; border-radius: var(--radius); cursor: pointer; width: 100% }
.impact label:has(:checked) { background: var(--selected) }
.impact label b { flex-basis: 100% }
.impact label .row { flex-wrap: wrap }

/* A large bank can offer dozens, which would bury the next question. */
.options { display: grid; gap: 0.2rem; max-height: 22rem; overflow-y: auto }
.options:not(:empty) { border: 1px solid var(--border); border-radius: var(--radius) }
