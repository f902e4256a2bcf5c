h2 { font-size: 1.35rem; }
.detail { color: var(--faint); font-size: 0.9rem; }
#relation { white-space: nowrap; color: var(--cream); }

.working { display: grid; gap: 0.4rem; text-align: center; white-space: nowrap; }
.working p { margin: 0; }
.working strong { color: var(--gold); font-size: 1.3em; line-height: 1; }

.term {
  display: inline-block;
  min-width: 2.1rem;
  border: 2px solid #fff;
  border-radius: 2rem;
  background: var(--tint) padding-box;
  color: var(--ink);
  font-size: 0.85rem;
  font-weight: 700;
  line-height: calc(2.1rem - 4px);
}
.rim { background-color: var(--rope); }
.penciled { background: none; color: var(--pencil); font-style: italic; }
.far { border-style: dashed; }

/* The height is fixed here, or the net above would jump as the words changed. */
@media (max-width: 1180px), (max-height: 560px) {
  #notebook { align-content: center; height: 3.2rem; padding: 0 0.5rem; font-size: 0.85rem; line-height: 1.2; text-align: center; }
  h2, .detail { display: none; }
  .working { display: flex; align-items: center; justify-content: center; gap: 0.3rem; font-size: min(0.85rem, 3.3vw); }
  .term { min-width: 2.5em; font-size: 0.9em; line-height: calc(2.5em - 4px); }
}

/* There's only room for two lines here. */
@media (max-width: 600px) and (max-height: 740px) and (orientation: portrait) {
  #notebook { height: 2.5rem; font-size: min(0.85rem, 3.6vw); }
}
