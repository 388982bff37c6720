.foot {
  position: absolute;
  bottom: 0.75rem;
  left: 0.75rem;
  right: 7.5rem;
  display: grid;
  justify-items: start;
  gap: 0.5rem;
  pointer-events: none;
}

.foot button { color: #0e2238; background: #dce8f5; pointer-events: auto }
.caption { color: #dce8f5; font-size: 0.8rem }

.caption > span {
  padding: 0.2rem 0.5rem;
  border-radius: 0.4rem;
  background: #0e2238cc;
  box-decoration-break: clone;
}

.legend {
  position: absolute;
  top: 3.1rem;
  left: 0.75rem;
  display: grid;
  padding: 0.25rem 0.5rem;
  border-radius: 0.4rem;
  color: #dce8f5;
  background: #0e2238cc;
  font-size: 0.8rem;
  pointer-events: none;
}

.legend span::before {
  content: "";
  display: inline-block;
  width: 0.7rem;
  height: 0.7rem;
  margin-inline-end: 0.4rem;
  background: var(--bright);
}
