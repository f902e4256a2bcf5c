/* This row along the stage's foot keeps the pencil case off the zoom buttons, whose corner is held
   by its first item. Where there's no room beside that, Inflate goes above Pencil, and if there's
   still none, both go above the corner. */
.beside-zoom-buttons {
  position: absolute;
  z-index: 1;
  inset: auto 0 1.4rem 1.5rem;
  display: flex;
  flex-flow: row-reverse wrap-reverse;
  align-items: flex-start;
  pointer-events: none;
}
.beside-zoom-buttons::before { content: ""; width: 8.25rem; height: 2.55rem; }
#pencil-case {
  flex: 1 1 min-content;
  display: flex;
  flex-wrap: wrap-reverse;
  gap: 0.25rem;
  max-width: max-content;
  margin-right: auto;
  pointer-events: auto;
}
button {
  display: inline-flex;
  align-items: center;
  gap: 0.25rem;
  min-height: 2.4rem;
  padding: 0 0.7rem;
  border: var(--button-border);
  border-radius: var(--radius);
  background: var(--button-fill);
  font-size: 0.875rem;
}
button:disabled { color: #8f86b5; opacity: 1; }
button:enabled:hover { background: var(--button-hover-fill); }
button[aria-pressed="true"], button[aria-pressed="true"]:enabled:hover { background: var(--pencil); color: var(--ink); }

.square { fill: #12393b; stroke: #2a5c58; stroke-width: 2; }

#sketches { pointer-events: none; }
.faint { opacity: 0.45; }
.hatch { stroke: var(--pencil); stroke-width: 1.5; opacity: 0.5; }
.outline { stroke: var(--pencil); }
.shade { fill: none; }
.shown .shade { fill: var(--cream); fill-opacity: 0.2; }
text {
  fill: var(--pencil);
  stroke: #12393b;
  stroke-width: 7;
  stroke-linejoin: round;
  paint-order: stroke;
  font-style: italic;
  font-weight: 600;
  text-anchor: middle;
  text-rendering: geometricPrecision;
}
.faint text { stroke: var(--ink); }
