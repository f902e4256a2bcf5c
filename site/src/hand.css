header { display: flex; align-items: baseline; justify-content: space-between; }
h2 { font-size: 1.35rem; }
#remaining { color: var(--faint); }

#hand { display: flex; flex-wrap: wrap; justify-content: center; }

.slot {
  position: relative;
  display: grid;
  place-items: center;
  width: var(--slot);
  height: calc(var(--slot) * 1.14);
  min-height: 0;
  padding: 0 0 calc(var(--slot) * 0.14);
  border-radius: 1rem;
  background: none;
  cursor: grab;
  touch-action: none;
  user-select: none;
  -webkit-user-select: none;
}
.slot:disabled { opacity: 1; cursor: default; }
.slot:disabled .bob { opacity: 0.16; filter: grayscale(1); animation: none; }
.slot:enabled:hover .bob { scale: 1.08; }
.slot[aria-pressed="true"] .bob { scale: 1.08; box-shadow: 0 0 0 3px #fff, 0 0 1.2rem 4px var(--gold); }

.bob { position: relative; border-radius: 50%; transition: scale 0.15s; animation: bob 2s ease-in-out infinite alternate; }

/* This is the balloon's string. */
.bob::after {
  content: "";
  position: absolute;
  top: 100%;
  left: calc(50% - 3px);
  width: 6px;
  height: calc(var(--slot) * 0.2);
  border-left: 1.5px solid var(--rope);
  border-radius: 50%;
  opacity: 0.7;
}

.count {
  position: absolute;
  right: -0.2rem;
  bottom: 0;
  padding: 0 0.35rem;
  border-radius: 1rem;
  background: var(--cream);
  color: var(--ink);
  font-size: 0.8rem;
  font-weight: 700;
  line-height: 1.15;
}

/* How often the balloon is sketched, which still matters once it has been placed. */
.times-sketched {
  position: absolute;
  top: -0.15rem;
  left: 0;
  display: flex;
  align-items: center;
  padding: 0 0.2rem;
  border-radius: 0.3rem;
  background: var(--pencil);
  color: var(--ink);
  font-size: 0.75rem;
  font-weight: 700;
  line-height: 1.05;
}
.times-sketched :global(svg) { width: 0.6rem; height: 0.6rem; }

@keyframes bob { from { translate: 0 2px; } to { translate: 0 -2px; } }
