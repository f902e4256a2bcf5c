main {
  position: relative;
  isolation: isolate;
  overflow: clip;
  display: grid;
  height: 100dvh;
  grid-template: "header stage hand" auto "notes stage hand" 1fr / 20rem minmax(0, 1fr) 20rem;
}

.stage { grid-area: stage; position: relative; min-height: 0; }

.tray { grid-area: hand; align-self: center; max-height: calc(100% - 0.8rem); margin-right: 1.5rem; overflow: hidden auto; --slot: 4rem; }
.tray.crowded { --slot: 3.2rem; }
.notes { grid-area: notes; margin: 1.5rem 0 0 1.5rem; }
#notice { margin: 0 0 0.75rem; padding: 0.75rem 1.1rem; border-radius: 1.25rem; background: var(--gold); color: var(--ink); }
#news { min-height: 3lh; text-align: center; text-wrap: balance; }

.tray:focus { outline: none; }

/* The net pulls away first, and then the view catches up with it while the ground falls away. */
.craft { height: 100%; }
.flying :global(.zoomable-frame) { animation: rise 6s 1.6s ease-in-out forwards, sway 9s 7.6s ease-in-out infinite; }

@keyframes rise { 50% { translate: 0 -15%; scale: 0.74; } to { translate: 0 -2%; scale: 0.9; } }
@keyframes sway { 50% { transform: translateY(-2%); } }

/* A smaller window has one column of panels. */
@media (max-width: 1180px), (max-height: 560px) {
  main { grid-template: "stage header" auto "stage notes" auto "stage hand" minmax(0, 1fr) / minmax(0, 1fr) 23rem; }
  .notes { margin: 0 0.5rem; }
  .tray { align-self: start; margin: 0.4rem 0.5rem; padding: 0.6rem; gap: 0.3rem; --slot: 3.4rem; }
  #notice { margin-bottom: 0.25rem; padding: 0.25rem 0.75rem; font-size: 0.85rem; line-height: 1.2; text-align: center; text-wrap: balance; }
  #news { font-size: 0.875rem; line-height: 1.3; min-height: 2lh; }
}

/* That goes below the net if the window is upright, or would leave under 12.5rem beside it. */
@media (max-width: 1180px) and ((orientation: portrait) or (width < 35.5rem)) {
  main { grid-template: "header" auto "stage" minmax(var(--least-stage, 16rem), 1fr) "notes" auto "hand" auto / minmax(0, 1fr); height: auto; min-height: 100dvh; }
  .tray { max-height: none; }
}

/* The net takes the wheel, and a finger too once it's zoomed, so this leaves a strip of the window to
   scroll by. A stage of 232 pixels makes the rim 176 wide. */
@media (width < 35.5rem) and (orientation: landscape) {
  main { --least-stage: clamp(232px, 100dvh - 4rem, 16rem); }
}

@media (max-width: 600px), (max-height: 560px) {
  .tray.crowded { --slot: 2.7rem; }
}

/* On a short phone the net comes first, and the buttons below the verdict may need a scroll. A stage
   of 21.6rem makes the rim 272 pixels wide, and these slots put twelve balloons in two rows. */
@media (max-width: 600px) and (max-height: 740px) and (orientation: portrait) {
  main:not(:has(.craft.flying)) { --least-stage: clamp(16rem, 150dvh - 38.4rem, 21.6rem); }
  .tray { margin-block: 0.2rem; padding-block: 0.25rem 0.4rem; gap: 0.2rem; --slot: 3.15rem; }
}
