.line {
  display: grid;
  flex: 1;
  grid-template-columns: minmax(0, 1fr) 5.5rem 4rem 8rem auto;
  gap: 0.4rem;
  min-width: 0;
}

.line :global(input), .line select { width: 100%; min-width: 0 }
.line select { border-inline-start: 0.9rem solid var(--swatch) }

@media (max-width: 520px) {
  .line { grid-template-columns: minmax(0, 2fr) minmax(0, 1fr) auto }
  .line > :global(:first-child) { grid-column: 1 / -1 }
  .line .tolerance, .line select { grid-column: span 2 }
}
