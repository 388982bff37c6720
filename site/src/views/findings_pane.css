.findings { display: flex; flex-direction: column; gap: 0.9rem; padding: 1rem }

.verdict {
  display: grid;
  gap: 0.35rem;
  padding: 0.85rem 1rem;
  border-radius: var(--radius);
  background: color-mix(in srgb, var(--bright) 13%, transparent);
}

.file { display: flex; flex-wrap: wrap; align-items: center; gap: 0 0.5rem; font-size: 0.8rem }
.file strong { overflow-wrap: anywhere }
.file .badge { margin-inline-start: auto }
h2 { display: flex; align-items: center; gap: 0.4rem; color: var(--ink); font-size: 1.5rem }

.volume {
  font-size: 1.9rem;
  font-weight: 650;
  line-height: 1.2;
  font-variant-numeric: tabular-nums;
}

/* In Mend, a file with parts has four tabs. */
.findings :global([role="tablist"]:has(> :nth-of-type(4))) { flex-wrap: wrap; gap: 0 0.7rem }
.listing { margin: 0; padding: 0.5rem 0 0 }

@media screen and (width >= 64rem) {
  .findings { height: 100%; overflow-y: auto }
  .findings > :global(*) { flex: none }
}
