.foot {
  position: absolute;
  bottom: 0.75rem;
  left: 0.75rem;
  right: 7.5rem;
  display: grid;
  justify-items: start;
  gap: 0.5rem;
  pointer-events: none;
}

.foot button { color: #0e2238; background: #dce8f5; pointer-events: auto }
.caption { color: #dce8f5; font-size: 0.8rem }

.caption > span {
  padding: 0.2rem 0.5rem;
  border-radius: 0.4rem;
  background: #0e2238cc;
  box-decoration-break: clone;
}
