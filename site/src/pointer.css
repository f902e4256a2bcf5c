#carried {
  position: fixed;
  translate: -50% -50%;
  border-radius: 50%;
  box-shadow: 0 0 0 1px var(--ink), 0 0.4rem 1rem rgb(20 10 50 / 0.45);
  opacity: 0.88;
  pointer-events: none;
}

#nib {
  position: fixed;
  z-index: 1;
  translate: -50% -50%;
  padding: 0 0.3rem;
  border-radius: 0.3rem;
  background: var(--pencil);
  color: var(--ink);
  font-style: italic;
  font-weight: 700;
  opacity: 0.88;
  pointer-events: none;
}
