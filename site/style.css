@import "stet/look";

@palette { color: #0f766e; gray: warm }

:root {
  --font-serif: "Iowan Old Style", Charter, Georgia, "Noto Serif", serif;
  --radius: 8px;
}

h1, .brand { font-family: var(--font-serif) }
h1 { font-size: 1.9rem; letter-spacing: -0.01em }
main { overflow-wrap: anywhere }

/* A band has the same color wherever it's shown. */
.band-easy { --band-hue: 150 }
.band-medium { --band-hue: 245 }
.band-hard { --band-hue: 315 }

.band-easy, .band-medium, .band-hard {
  --band-tint: light-dark(oklch(0.93 0.04 var(--band-hue)), oklch(0.33 0.06 var(--band-hue)));
  --band-ink: light-dark(oklch(0.41 0.11 var(--band-hue)), oklch(0.87 0.08 var(--band-hue)));

  &.badge { background: var(--band-tint); color: var(--band-ink) }
}

/* The words that an interviewer reads out. */
.wording {
  max-width: 46rem;
  font-family: var(--font-serif);
  font-size: 1.12rem;
  line-height: 1.5;
  white-space: pre-wrap;
}

dialog.roomy { width: min(44rem, 100vw - 2rem); max-width: none }

/* Only a preview's bookings and a restore's lists scroll, so the buttons stay in sight, and so does
   any refusal. */
@media screen {
  dialog[open]:has(.spoiled, .setbacks), form:has(> .spoiled) { display: flex; flex-direction: column }
  form:has(> .spoiled) { min-height: 0 }
  .spoiled, .setbacks { overflow-y: auto }
}

.spoiled > p { margin: 0 }

@media print {
  .no-print { display: none }
}

/* A label over a widget that can't go inside it, and two fields side by side. */
.field { display: grid; gap: 0.375rem }
.pair { display: grid; grid-template-columns: repeat(2, minmax(0, 1fr)); gap: 0.75rem }
.pair input, .pair select, .field > input { width: 100%; min-width: 0 }

/* Checkboxes that are drawn as a row of pills. */
.toggles { display: flex; flex-flow: row wrap; gap: 0.4rem }

.toggles label {
  padding: 0.3rem 0.7rem 0.3rem 0.55rem;
  border: 1px solid var(--border);
  border-radius: 1rem;
  cursor: pointer;
}

.toggles label:has(:checked) { border-color: var(--ring); background: var(--selected) }

.person { display: inline-flex; gap: 0.6rem; align-items: center }
