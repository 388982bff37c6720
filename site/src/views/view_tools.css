.tools {
  position: absolute;
  top: 0.75rem;
  inset-inline: 0.75rem;
  display: flex;
  flex-wrap: wrap;
  justify-content: end;
  gap: 0.4rem;
  color: #dce8f5;
  background: none;
  pointer-events: none;
}

.tools > * {
  color: inherit;
  background: #0e2238cc;
  box-shadow: 0 0 0 1px #ffffff30;
  pointer-events: auto;
}

.tools > [aria-pressed="true"] { color: #0e2238; background: #dce8f5 }

label {
  display: flex;
  align-items: center;
  gap: 0.6rem;
  margin-inline-end: auto;
  padding: 0 0.7rem;
  border-radius: 0.4rem;
  font-size: 0.8rem;
}

input { width: 6rem; min-height: 0 }
.tools > .legend-row { flex-basis: 100%; background: none; box-shadow: none; pointer-events: none }

.legend {
  display: flex;
  gap: 0.7rem;
  width: fit-content;
  padding: 0.1rem 0.5rem;
  border-radius: 0.4rem;
  background: #0e2238cc;
  font-size: 0.8rem;
}

.legend span::before {
  content: "";
  display: inline-block;
  width: 0.7rem;
  height: 0.7rem;
  margin-inline-end: 0.4rem;
  background: var(--bright);
}

@media (width < 30rem) {
  input { width: 4rem }
  button :global(svg) { display: none }
}
