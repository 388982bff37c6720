.top-bar, .problem {
  display: flex;
  align-items: center;
  justify-content: space-between;
  gap: 0.5rem 1rem;
  padding: 0.6rem 1rem;
  border-bottom: 1px solid var(--border);
}

.top-bar { flex-wrap: wrap }
h1 { display: flex; align-items: center; gap: 0.5rem; font-size: 1.15rem }
h1 :global(svg) { color: var(--primary-text) }
.top-bar > p { margin-inline-start: auto }
.problem { color: var(--ink); background: color-mix(in srgb, var(--bright) 12%, transparent) }
.problem p { overflow-wrap: anywhere }

@media (width < 76rem) {
  .top-bar > p { display: none }
}
