#net {
  display: block;
  width: 100cqw;
  height: 100cqh;
  cursor: default;
  user-select: none;
  -webkit-user-select: none;
  -webkit-tap-highlight-color: transparent;
}
#net.aiming { cursor: pointer; }

.lit { fill: var(--cream); fill-opacity: 0.3; }
.ring { fill: none; pointer-events: none; }

/* A browser moves a tap onto any button that's near it. So a pointer goes through the net's buttons,
   and only its position says what it chose. */
[role="button"] { outline: none; pointer-events: none; }

.gap { fill: var(--cream); opacity: 0.75; transition: opacity 0.2s; }
.choosing .gap { opacity: 1; }
.gap:focus-visible { opacity: 1; stroke: #fff; stroke-width: 22; stroke-opacity: 0.5; }
.gap.crossed { fill: transparent; }
.cross { fill: none; stroke: var(--cream); stroke-width: 0.28; stroke-linecap: round; opacity: 0.45; pointer-events: none; }
.gap:focus-visible + .cross { stroke: #000; }

.filled, .sketched { fill: none; }
.filled:focus-visible, .sketched:focus-visible { stroke: #fff; stroke-width: 16; stroke-opacity: 0.6; filter: drop-shadow(0 0 3px #000); }

.offered { opacity: 0.6; pointer-events: none; }
.offered :global(.rubber) { stroke: #fff; stroke-width: 3; }
.offered + .gap, .offered + .gap + .cross { opacity: 0; }

.placed :global(.skin) { animation: inflate 0.55s cubic-bezier(0.3, 1.5, 0.5, 1); }

.beacon {
  fill: none;
  stroke: #fff06b;
  stroke-width: 7;
  filter: drop-shadow(0 0 3px #000);
  pointer-events: none;
  transform-box: fill-box;
  transform-origin: center;
  animation: pulse 0.7s ease-in-out infinite alternate;
}

.misfit { pointer-events: none; animation: vanish 0.5s 1.5s forwards; }
.misfit :global(.skin) { opacity: 0.85; }
.misfit :global(.rubber) { stroke: var(--ink); stroke-width: 2; }
.verdict-too_big :global(.skin) { animation: squeeze 0.4s 3 ease-in-out; }
.verdict-too_small :global(.skin) { animation: rattle 0.25s 5 ease-in-out; }
.refusing { fill: none; stroke: #fff; stroke-width: 3; stroke-dasharray: 7 6; stroke-linejoin: round; }

@keyframes inflate { from { scale: 0.6; } }
@keyframes pulse { to { scale: 1.4; } }
@keyframes vanish { to { opacity: 0; } }
@keyframes squeeze { 30% { scale: 1.06 0.94; } 70% { scale: 0.94 1.06; } }
@keyframes rattle { 25% { translate: -6px 2px; } 75% { translate: 6px -2px; } }
