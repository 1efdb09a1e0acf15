@import "stet/look";

@palette { color: #ffc14d; gray: cool }

/* The page is always dark, as editing tools are, so that the artwork is the brightest thing on it. */
:root {
  --spacing: 3.5px;
  --radius: 6px;
  --ink: #14161c;
  --panel: #1a1d25;
  --well: #101218;
  --wide: #ffc14d;
  --tall: #5cd6f0;
  --subject: #c9b3ff;
  --subject-line: #7445e8;
  --soft: #ff8577;
  font-variant-numeric: tabular-nums;
}

.is-wide { --version: var(--wide) }
.is-tall { --version: var(--tall) }

h2 { margin: 0; font-size: 0.95rem }

/* Notices stay off the warnings, which are at the bottom right, or last in a narrow window. */
.toasts { --toasts-inset: auto auto 1rem 1rem }
@media (max-width: 860px) {
  .toasts { --toasts-inset: 6rem auto auto 1rem }
}

/* The side panels share these. */
.panel-heading { display: flex; align-items: center; gap: 4px; min-height: 28px }
.panel-heading h2 { margin-right: auto }
.fields { display: grid; grid-template-columns: repeat(auto-fit, minmax(30%, 1fr)); gap: 8px 10px }
.fields label { gap: 3px; margin: 0; font-size: 12px; color: var(--muted-foreground) }
.fields :is(input, select) { width: 100%; min-width: 0 }
