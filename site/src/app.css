main {
  position: relative;
  isolation: isolate;
  overflow: clip;
  display: grid;
  height: 100dvh;
  grid-template: "header stage hand" auto "notes stage hand" 1fr / 20rem minmax(0, 1fr) 20rem;
}

.stage { grid-area: stage; position: relative; min-height: 0; }

.tray { grid-area: hand; align-self: center; margin-right: 1.5rem; --slot: 4rem; }
.notes { grid-area: notes; margin: 1.5rem 0 0 1.5rem; }
#news { min-height: 3lh; text-align: center; text-wrap: balance; }

.tray:focus { outline: none; }

/* The net pulls away first, and then the view catches up with it while the ground falls away. */
.craft { height: 100%; }
.flying :global(.zoomable-frame) { animation: rise 6s 1.6s ease-in-out forwards, sway 9s 7.6s ease-in-out infinite; }

@keyframes rise { 50% { translate: 0 -15%; scale: 0.74; } to { translate: 0 -2%; scale: 0.9; } }
@keyframes sway { 50% { transform: translateY(-2%); } }
