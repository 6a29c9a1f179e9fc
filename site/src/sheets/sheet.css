.tools, .sheet { width: 100%; max-width: 56rem; margin-inline: auto }
.tools > a:first-child { display: flex; gap: 0.35rem; align-items: center }

.sheet {
  display: flex;
  flex-direction: column;
  gap: 0.75rem;
  padding: clamp(1rem, 5vw, 3rem);
  border-top: 6px solid var(--primary);
  border-radius: 4px;
  background: var(--card);
  box-shadow: 0 1px 2px #0002, 0 12px 32px #0001;
}

.sheet > * { margin-block: 0 }

.sheet > header {
  display: flex;
  flex-wrap: wrap;
  gap: 1rem;
  align-items: center;
  justify-content: space-between;
}

.sheet h1 { font-size: 2.4rem }
.sheet > h2 { margin-top: 1.5rem; font-size: 1.1rem; break-after: avoid }

.stamp {
  padding: 0.4rem 0.9rem;
  border: 4px double;
  border-radius: 8px;
  color: var(--success);
  font-weight: 800;
  letter-spacing: 0.08em;
  text-transform: uppercase;
  rotate: -4deg;
}

.stamp.stopped { color: var(--destructive) }

.figures {
  display: grid;
  grid-template-columns: repeat(auto-fit, minmax(14rem, 1fr));
  gap: 1rem;
  padding-block: 1rem 0.5rem;
}

.figures > div { display: block }
.figures dt, .figures dd { margin: 0; color: var(--muted-foreground); overflow-wrap: anywhere }

.figures .figure {
  color: var(--foreground);
  font-size: 2.1rem;
  font-weight: 700;
  line-height: 1.2;
  letter-spacing: -0.02em;
}

.sheet > .total { margin-top: -1rem }
.total { display: flex; justify-content: space-between; max-width: none; font-weight: 700 }
.signatures { display: none }

@media print {
  .tools { display: none }
  .total { padding-inline: 6px }
  .sheet { max-width: none; padding: 0; border: 0; box-shadow: none }
  .sheet > .signatures { display: flex; gap: 3rem; margin-top: 4rem; break-inside: avoid }
  .signatures > span { flex: 1; padding-top: 0.3rem; border-top: 1px solid }
}
