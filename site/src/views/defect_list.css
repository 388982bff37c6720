.defects { margin: 0; padding: 0; list-style: none }
.defect { margin: 0; border: 1px solid transparent; border-radius: var(--radius) }

.summary {
  display: grid;
  grid-template-columns: auto 1fr;
  gap: 0 0.65rem;
  width: 100%;
  padding: 0.5rem;
  border-radius: inherit;
  text-align: start;
}

.summary .pin { grid-row: span 2; align-self: start; margin-top: 0.15rem }
.summary small { color: var(--muted-foreground) }
.summary:hover { background: var(--muted) }

.chosen {
  border-color: var(--bright);
  background: color-mix(in srgb, var(--bright) 8%, transparent);
}

.chosen .summary { background: none }
.details { display: grid; gap: 0.5rem; padding: 0 0.75rem 0.75rem 2.65rem; font-size: 0.85rem }
.line-links { display: flex; flex-wrap: wrap; align-items: center; gap: 0.3rem }
.line-links button { min-height: 1.5rem; padding: 0 0.45rem; color: var(--ink) }
