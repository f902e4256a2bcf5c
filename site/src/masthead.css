header { grid-area: header; display: grid; gap: 0.9rem; padding: 1.5rem 0 0 1.5rem; }
h1 { font-size: 2.5rem; line-height: 1.05; color: var(--cream); }
#level { margin-top: 0.5rem; color: var(--gold); }
.buttons { display: flex; gap: 0.35rem; }

@media (max-width: 1180px), (max-height: 560px) {
  header { display: flex; align-items: center; justify-content: space-between; gap: 0.3rem; padding: 0.5rem 0.6rem; }
  hgroup { gap: 0; }
  h1 { font-size: 1.3rem; }
  #level { margin: 0; font-size: 0.85rem; }
  .caption { display: none; }
}

/* A line that wrapped here would push the verdict out of view. */
@media (max-width: 600px) and (max-height: 740px) and (orientation: portrait) {
  header { padding-block: 0.2rem 0; }
  h1 { font-size: min(1.3rem, 4.8vw); }
  #level { font-size: min(0.85rem, 3.5vw); }
}
