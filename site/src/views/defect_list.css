.defects { margin: 0; padding: 0; list-style: none }
.defect { margin: 0; border: 1px solid transparent; border-radius: var(--radius) }

.summary {
  display: grid;
  grid-template-columns: auto 1fr;
  gap: 0 0.65rem;
  width: 100%;
  padding: 0.5rem;
  border-radius: inherit;
  text-align: start;
}

.summary .pin { grid-row: span 2; align-self: start; margin-top: 0.15rem }
.summary small { color: var(--muted-foreground) }
