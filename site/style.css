@import "stet/look";

@palette { color: #1d6b4a; gray: warm }

:root {
  --radius: 12px;
  --font-size: 16px;
  --font-heading: "Iowan Old Style", "Palatino Linotype", Georgia, serif;
  --paper: #f8f3e9;
}

@media print {
  :root { --paper: none; --font-size: 13px }
}

@media screen and (prefers-color-scheme: dark) {
  :root { --paper: #131110 }
}

body, .shell { background: var(--paper) }
h1 { font-size: 1.9rem; line-height: 1.15; overflow-wrap: anywhere }
.brand { font-family: var(--font-heading); font-size: 1.15rem }
button.large { min-height: 3.25rem; padding-inline: 1.5rem; font-size: 1.1rem }

/* Each ingredient's color is set once, for its dot, its bars and its layers in the kettle. */
.color-chili { --swatch: #d2301f }
.color-tomato { --swatch: #ee6a33 }
.color-turmeric { --swatch: #e5a52b }
.color-cream { --swatch: #f3e2bb }
.color-lime { --swatch: #8fb540 }
.color-water { --swatch: #8cc4dc }
.color-tamarind { --swatch: #9a5a2b }
.color-soy { --swatch: #5a3322 }
.color-shallot { --swatch: #b8739b }
.color-salt { --swatch: #d5dde2 }

.swatch {
  print-color-adjust: exact;
  display: inline-block;
  flex: none;
  width: 0.8em;
  height: 0.8em;
  margin-inline: 1px 0.5em;
  border-radius: 50%;
  background: var(--swatch);
  box-shadow: 0 0 0 1px #8886;
}

.stripe { display: flex; gap: 2px; height: 0.6rem; border-radius: 1rem; overflow: hidden }
.stripe > span { flex-basis: 0; min-width: 3px; background: var(--swatch) }

/* The bench has the cook's work on one side and the kettle on the other. */
.bench {
  display: grid;
  grid-template-columns: minmax(0, 3fr) minmax(0, 2fr);
  gap: 1.5rem;
  align-items: start;
}

.work { display: flex; flex-direction: column; gap: 1.1rem; max-width: none; padding: 1.75rem }
.work > * { margin-block: 0 }

.work > footer {
  display: flex;
  flex-wrap: wrap;
  gap: 1rem;
  align-items: center;
  justify-content: end;
}

.needs :is(th, td) { white-space: normal }
.yield { margin-inline-end: auto; font-weight: 600 }

.hearth {
  display: flex;
  flex-direction: column;
  gap: 0.75rem;
  padding: 1.5rem;
  border-radius: calc(var(--radius) + 4px);
  color: #eef4f1;
  background: radial-gradient(120% 70% at 45% 25%, #24503f, #142e24);
}

.hearth h2 { font-size: 1.25rem }
.hearth > p { color: #bfd0c9 }
.hearth.plan { --due-opacity: 1; --hatch-opacity: 0 }

.fields {
  display: grid;
  grid-template-columns: repeat(auto-fit, minmax(8.5rem, 1fr));
  gap: 1rem;
  align-items: start;
}

/* A tile is a radio button that's large enough for a wet finger. */
.tiles {
  display: grid;
  grid-template-columns: repeat(auto-fit, minmax(9.5rem, 1fr));
  gap: 0.6rem;
  margin: 0;
  padding: 0;
  border: 0;
}

.tile {
  position: relative;
  display: flex;
  flex-direction: column;
  align-items: stretch;
  gap: 0.4rem;
  padding: 0.75rem 0.9rem;
  border: 1px solid var(--input);
  border-radius: var(--radius);
  overflow-wrap: anywhere;
  cursor: pointer;
}

.tile > input {
  position: absolute;
  inset: 0;
  width: 100%;
  height: 100%;
  margin: 0;
  opacity: 0;
  cursor: pointer;
}

.tile:has(:focus-visible) { outline: 2px solid var(--ring); outline-offset: 3px }

.tile:has(:checked) {
  border-color: var(--primary);
  background: color-mix(in srgb, var(--primary) 8%, transparent);
  box-shadow: 0 0 0 1px var(--primary);
}

.practice {
  display: flex;
  flex-wrap: wrap;
  gap: 0.4rem;
  align-items: center;
  max-width: none;
  padding-top: 0.9rem;
  border-top: 1px dashed var(--border);
  color: var(--muted-foreground);
  font-size: 0.9rem;
}

dialog:has(.draft-lines) { width: min(42rem, 100vw - 1.5rem); max-width: none }

/* The warning of a failed save stays at the top of the screen. The top bar, whatever is scrolled to
   and any dialog stay below it, so `--warning-lines` has to be enough for its words. */
.save-warning {
  position: sticky;
  top: 0;
  z-index: 50;
  display: grid;
  align-items: center;
  max-width: none;
  min-height: var(--warning-height);
  margin: 0;
  padding: 0.25rem 1rem;
  color: #fff;
  background: #a3160f;
  font-size: 0.875rem;
  font-weight: 600;
  line-height: 1.25rem;
  text-align: center;
}

@media screen {
  :root:has(.save-warning) {
    --warning-height: calc(var(--warning-lines, 2) * 1.25rem + 0.5rem);
    scroll-padding-top: calc(var(--warning-height) + 4.5rem);
  }

  /* As it appears it pushes the page down, and so covers nothing that was in sight. */
  .save-warning ~ .shell { overflow-anchor: none }
  .save-warning ~ .shell > header { top: var(--warning-height) }
  :root:has(.save-warning) dialog::backdrop { top: var(--warning-height) }

  :root:has(.save-warning) dialog {
    top: var(--warning-height);
    max-height: calc(100dvh - var(--warning-height) - 1rem);
  }
}

@media (max-width: 36rem) { :root { --warning-lines: 3 } }
@media (max-width: 23.5rem) { :root { --warning-lines: 4 } }
@media (max-width: 19rem) { :root { --warning-lines: 6 } }

.sample-note {
  max-width: none;
  margin-block: -1rem 0;
  color: var(--muted-foreground);
  font-size: 0.9rem;
  text-align: center;
}

.sample-note + * { margin-top: 1rem }
.settings, .out-of-date { width: 100%; max-width: 42rem; margin-inline: auto }
.settings form { max-width: none }
.clear-out { align-items: end }
.lot-warning { display: block; color: var(--destructive) }

@media (max-width: 860px) {
  .bench { grid-template-columns: minmax(0, 1fr) }
  .work { padding: 1.1rem }
  .sample-note { margin-top: -0.25rem }
  h1 { font-size: 1.55rem }
}

/* On a phone, each of these rows takes two lines. So do the headings, which sit over their figures. */
@media screen and (max-width: 720px) {
  .two-lines :is(table, thead, tbody) { display: block }

  .two-lines tr {
    display: grid;
    gap: 0 0.25rem;
    align-items: baseline;
    padding-block: 0.4rem;
    border-bottom: 1px solid var(--border);
  }

  .two-lines :is(th, td) {
    height: auto;
    padding: 0;
    border: 0;
    box-shadow: none;
    font-size: 0.85rem;
    white-space: normal;
    overflow-wrap: anywhere;
  }

  .two-lines tr > :first-child { grid-area: 1 / 1 / 2 / -2 }
  .two-lines td:first-child { font-size: 1rem; font-weight: 600 }
  .two-lines td :is(small, .badge) { display: inline; margin: 0; font-size: 0.75rem }

  .needs tr { grid-template-columns: minmax(0, 1fr) auto 5rem }
  .needs tr > :nth-child(3) { text-align: start }

  .proportion-table tr { grid-template-columns: 3.5rem 3.5rem minmax(0, 1fr) 5rem }
  .proportion-table tr > :nth-child(4) { grid-area: 1 / -2 }
  .proportion-table tr > :nth-child(2) { text-align: start }
}

@media print {
  .shell > header, .sample-note button { display: none }
  .sample-note { margin: 0 0 1rem }
  .save-warning { position: static; color: inherit; background: none }
}
