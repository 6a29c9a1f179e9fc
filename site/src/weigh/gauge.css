.gauge { position: relative; display: flex; margin-top: 0.5rem }

.zone {
  display: grid;
  align-content: start;
  color: var(--ink);
  font-size: 0.85rem;
  font-weight: 600;
  line-height: 1.3;
  text-align: center;
}

.zone::before { content: ""; height: 0.7rem; margin: 0 1px 0.35rem; background: var(--band) }
.zone small { color: var(--muted-foreground); font-size: 0.8rem; font-weight: 400 }
.short { --band: var(--accent); --ink: var(--muted-foreground) }
.on_target { --band: var(--success-mark); --ink: var(--success) }
.rescuable { --band: #e9b03c; --ink: var(--warning) }
.too_much { --band: var(--destructive-fill); --ink: var(--destructive) }
.short::before { border-radius: 1rem 0 0 1rem }
.too_much::before { border-radius: 0 1rem 1rem 0 }

.needle {
  position: absolute;
  top: -0.4rem;
  width: 6px;
  height: 1.4rem;
  margin-left: -3px;
  border-radius: 3px;
  background: var(--foreground);
  box-shadow: 0 0 0 2px var(--card);
}

@media (prefers-reduced-motion: no-preference) {
  .needle { transition: left 0.25s ease-out }
}

@media (max-width: 520px) {
  .zone, .zone small { font-size: 0.72rem }
}
