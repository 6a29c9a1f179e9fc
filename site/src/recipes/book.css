.book {
  display: grid;
  grid-template-columns: repeat(auto-fill, minmax(min(18rem, 100%), 1fr));
  gap: 1.25rem;
}

.recipe { display: flex; flex-direction: column; gap: 0.9rem; overflow-wrap: anywhere }
.recipe > * { margin: 0 }
.recipe h2 { font: 700 1.5rem var(--font-heading) }
.recipe ul { flex: 1; padding: 0; list-style: none }
.recipe li { display: flex; align-items: center; margin: 0; padding-block: 0.25rem }
.part { margin-inline-start: auto; white-space: nowrap; font-variant-numeric: tabular-nums }
.own { margin-inline: 0.5em; white-space: nowrap }
