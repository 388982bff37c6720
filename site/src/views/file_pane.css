.file-pane { display: flex; flex-direction: column; height: 56dvh }

header {
  display: flex;
  flex: none;
  align-items: center;
  justify-content: space-between;
  gap: 0.75rem;
  min-height: 2.75rem;
  padding: 0 1rem;
  border-bottom: 1px solid var(--border);
  font-size: 0.8rem;
}

h2 { font-size: 0.95rem; white-space: nowrap }
ol { flex: 1; margin: 0; padding: 0.4rem 0; overflow: auto; list-style: none }

.line {
  display: flex;
  align-items: center;
  width: max-content;
  min-width: 100%;
  height: 22px;
  margin: 0;
  font: 12px / 22px ui-monospace, Menlo, Consolas, monospace;
}

.line:has(> button:hover) { background: var(--muted) }

.line.marked {
  background: color-mix(in srgb, var(--bright) 22%, transparent);
  box-shadow: inset 3px 0 var(--ink);
}

.line > button { flex: 1; min-height: 0; background: none }
.line > button[aria-pressed="true"] { font-weight: 700 }
code { padding: 0; border: 0; background: none; font: inherit; white-space: pre }
.line-number { min-width: 6.5ch; padding-inline: 1ch 1.5ch; text-align: end; user-select: none }
.line-number, .point-number { color: var(--muted-foreground) }

/* These mustn't look like part of the line. */
.point-number, .tag {
  margin-inline: 0.6rem;
  padding: 0 0.3rem;
  border: 1px solid var(--border);
  border-radius: 0.5rem;
  font: 11px var(--font-sans);
  user-select: none;
}

.tag { border-color: var(--bright); color: var(--ink) }
.segmented { flex: none }
.marked .line-number { color: var(--ink); font-weight: 700 }
.pins { position: sticky; right: 0.5rem; display: flex; gap: 2px; margin-inline: auto 0.5rem }
.pins :global(.pin) { min-width: 18px; height: 18px; min-height: 0; font-size: 11px }

.strike {
  display: grid;
  place-items: center;
  width: 2rem;
  height: 18px;
  min-height: 0;
  border: 1px solid var(--border);
  border-radius: 0.3rem;
  color: var(--muted-foreground);
  background: var(--background);
}

.strike:hover { color: var(--foreground) }
.strike[aria-pressed="true"] { color: var(--background); background: var(--foreground) }

@media screen and (width >= 64rem) {
  .file-pane { height: 100% }
}
