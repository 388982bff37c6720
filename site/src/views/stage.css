.caption {
  position: absolute;
  bottom: 0.75rem;
  left: 0.75rem;
  right: 7.5rem;
  color: #dce8f5;
  font-size: 0.8rem;
  pointer-events: none;
}

.caption > span {
  padding: 0.2rem 0.5rem;
  border-radius: 0.4rem;
  background: #0e2238cc;
  box-decoration-break: clone;
}
