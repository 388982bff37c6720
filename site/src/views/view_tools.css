.tools {
  position: absolute;
  top: 0.75rem;
  inset-inline: 0.75rem;
  display: flex;
  flex-wrap: wrap;
  justify-content: end;
  gap: 0.4rem;
  color: #dce8f5;
  background: none;
  pointer-events: none;
}

.tools > * {
  color: inherit;
  background: #0e2238cc;
  box-shadow: 0 0 0 1px #ffffff30;
  pointer-events: auto;
}

.tools > [aria-pressed="true"] { color: #0e2238; background: #dce8f5 }

label {
  display: flex;
  align-items: center;
  gap: 0.6rem;
  margin-inline-end: auto;
  padding: 0 0.7rem;
  border-radius: 0.4rem;
  font-size: 0.8rem;
}

input { width: 6rem; min-height: 0 }

@media (width < 30rem) {
  input { width: 4rem }
  button :global(svg) { display: none }
}
