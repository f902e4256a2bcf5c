h2 { font-size: 1.35rem; }
.detail { color: var(--faint); font-size: 0.9rem; }
#relation { white-space: nowrap; color: var(--cream); }

.working { display: grid; gap: 0.4rem; text-align: center; white-space: nowrap; }
.working p { margin: 0; }
.working strong { color: var(--gold); font-size: 1.3em; line-height: 1; }

.term {
  display: inline-block;
  min-width: 2.1rem;
  border: 2px solid #fff;
  border-radius: 2rem;
  background: var(--tint) padding-box;
  color: var(--ink);
  font-size: 0.85rem;
  font-weight: 700;
  line-height: calc(2.1rem - 4px);
}
.rim { background-color: var(--rope); }
.penciled { background: none; color: var(--pencil); font-style: italic; }
.far { border-style: dashed; }
