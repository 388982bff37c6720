.hint { padding: 0.25rem 0.5rem; font-size: 0.8rem }
.changes { margin: 0; padding: 0; list-style: none }

.change {
  display: grid;
  grid-template-columns: 1fr auto;
  align-items: center;
  margin: 0;
  border: 1px solid transparent;
  border-radius: var(--radius);
}

.summary {
  display: grid;
  grid-template-columns: auto 1fr;
  gap: 0 0.65rem;
  width: 100%;
  padding: 0.5rem;
  border-radius: inherit;
  text-align: start;
}

/* The swatch has the color that the change has in the drawing. */
.summary::before {
  content: "";
  grid-row: span 2;
  align-self: start;
  width: 1rem;
  height: 1rem;
  margin: 0.25rem;
  border-radius: 0.25rem;
  background: var(--bright);
}

.mark-kept .summary::before { background: none; box-shadow: inset 0 0 0 2px var(--bright) }
.summary small { color: var(--muted-foreground) }
.summary:hover { background: var(--muted) }
.change > .small { margin-inline: 0.5rem }
label { min-height: 2.5rem; padding-inline: 0.5rem; align-items: center }

.chosen {
  border-color: var(--bright);
  background: color-mix(in srgb, var(--bright) 8%, transparent);
}

.chosen .summary { background: none }
.details { grid-column: 1 / -1; padding: 0 0.75rem 0.75rem 2.65rem; font-size: 0.85rem }
