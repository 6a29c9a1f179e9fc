.batch-heading { margin-bottom: 1rem }

.progress { display: grid; gap: 2px; margin: 0 -0.6rem; padding: 0; list-style: none }

.progress li {
  position: relative;
  display: flex;
  gap: 0.6rem;
  align-items: center;
  margin: 0;
  padding: 0.45rem 0.6rem;
  border-radius: 8px;
}

.progress li[aria-current] { background: #ffffff1f }
.progress li:has(button:enabled):hover { background: #ffffff2b }

.progress button {
  display: flex;
  align-items: center;
  width: auto;
  min-width: 0;
  color: inherit;
  opacity: 1;
  background: none;
  text-align: start;
}

.progress button::after { content: ""; position: absolute; inset: 0 }
.ingredient { overflow-wrap: anywhere }
.done { display: flex; color: #8fe3ac }

.amount {
  margin-inline-start: auto;
  color: #bfd0c9;
  white-space: nowrap;
  font-variant-numeric: tabular-nums;
}

.amount b { color: #fff }

.finish { align-items: center; padding-block: 3rem; text-align: center }
.finish h2 { font-size: 1.6rem }

.seal {
  display: grid;
  place-items: center;
  width: 4.5rem;
  height: 4.5rem;
  border-radius: 50%;
  color: var(--success);
  background: var(--success-soft);
}

.seal :global(svg) { width: 2.4rem; height: 2.4rem }
