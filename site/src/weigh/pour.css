.pour { gap: 0.9rem }

.readout { display: grid; grid-template-columns: minmax(0, 1fr) auto; gap: 0.75rem }
.readout button { height: auto; min-width: 7rem; font-size: 1.25rem }

/* The field looks like a scale's display, so that the cook copies one to the other. */
.scale {
  display: flex;
  align-items: baseline;
  gap: 0.5rem;
  padding: 0.5rem 1.1rem;
  border-radius: var(--radius);
  color: #a9bdb5;
  background: #0e211a;
  box-shadow: inset 0 2px 8px #000a;
}

.scale::after { content: "g" / ""; font-size: 1.5rem }
.scale:focus-within { outline: 3px solid var(--ring); outline-offset: 2px }
.scale > span { flex: none; align-self: center; font-size: 0.85rem }

.scale input {
  width: 100%;
  min-width: 0;
  height: auto;
  padding: 0;
  border: 0;
  outline: 0;
  box-shadow: none;
  color: #b6f7c9;
  background: none;
  font: 700 2.8rem/1.2 ui-monospace, "DejaVu Sans Mono", monospace;
  text-align: end;
}

.scale input::placeholder { color: #b6f7c944 }

.verdict { min-height: 1.5em; font-weight: 600 }
.verdict.waiting { color: var(--muted-foreground); font-weight: 400 }
.verdict.on_target { color: var(--success) }
.verdict.rescued { color: var(--warning) }
.verdict.invalid, .verdict.lost { color: var(--destructive) }

@media (max-width: 520px) {
  .readout { grid-template-columns: minmax(0, 1fr) }
  .scale input { font-size: 2.2rem }
}
