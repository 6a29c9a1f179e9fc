h2 { display: flex; gap: 0.5rem; align-items: center; margin: 0 }
h2 :global(svg) { flex: none; width: 1.15em; height: 1.15em }

ul {
  display: flex;
  flex-wrap: wrap;
  gap: 0.35rem;
  margin: 0;
  padding: 0;
  list-style: none;
  font-size: 0.9rem;
}

li { display: flex; align-items: center; margin: 0 }

.rescue {
  display: grid;
  gap: 0.5rem;
  padding: 1rem 1.25rem;
  border: 1px solid var(--warning-mark);
  border-radius: calc(var(--radius) + 4px);
  background: var(--warning-soft);
}

.rescue h2 { color: var(--warning); font-size: 1.25rem }
.rescue p { max-width: none; margin: 0 }
.changes li { padding: 0.15rem 0.65rem; border-radius: 1rem; background: var(--card) }
.changes .top-up { font-weight: 700; box-shadow: 0 0 0 1px var(--warning-mark) }
.checks { column-gap: 1.25rem; color: var(--success) }
.checks li { gap: 0.3rem }

.hold { border: 1px solid var(--destructive) }
.hold h2 { color: var(--destructive); font-size: 1.7rem }

.cause {
  max-width: none;
  padding: 0.75rem 1rem;
  border-radius: var(--radius);
  background: var(--destructive-soft);
  font-weight: 600;
}
