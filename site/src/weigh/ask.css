.target { display: grid; grid-template-columns: 1fr auto; gap: 0.25rem 1rem; align-items: baseline }
.target h2 { margin: 0; font-size: 1.7rem; overflow-wrap: anywhere }
.target p, .which-scale { grid-column: 1 / -1 }
.which-scale { display: flex; gap: 0.4em; align-items: center; font-weight: 600 }

.ask {
  font-size: 3.2rem;
  line-height: 1;
  letter-spacing: -0.03em;
  font-variant-numeric: tabular-nums;
}

@media (max-width: 520px) {
  .target { grid-template-columns: 1fr }
  .target h2 { font-size: 1.4rem }
}
