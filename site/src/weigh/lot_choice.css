.lots { grid-template-columns: repeat(auto-fit, minmax(15rem, 1fr)) }
.lot-line { display: flex; justify-content: space-between; gap: 0.5rem }
.tile { gap: 0.15rem }
.tile small, .withheld { display: flex; gap: 0.4em; align-items: center; font-size: 0.85rem }
.tile small { color: var(--success) }
.withheld { color: var(--destructive) }
small :global(svg), .withheld :global(svg) { flex: none }
