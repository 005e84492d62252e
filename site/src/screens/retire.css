section { align-content: start }

.impact { --gap: 0.4rem }
.impact > *, .impact h3 { margin: 0 }
.impact .row, .impact .stack { --gap: 0.35rem }

.impact label { padding: 0.45rem 0.6rem; border-radius: var(--radius); cursor: pointer; width: 100% }
.impact label:has(:checked) { background: var(--selected) }
.impact label b { flex-basis: 100% }
.impact label .row { flex-wrap: wrap }
