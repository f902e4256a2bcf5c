/* The grid that places these is in layouts.css. */
main { position: relative; isolation: isolate; overflow: clip; }

.stage { grid-area: stage; position: relative; min-height: 0; }

.tray { grid-area: hand; align-self: center; max-height: calc(100% - 0.8rem); margin-right: 1.5rem; overflow: hidden auto; --slot: 4rem; }
.tray.crowded { --slot: 3.2rem; }
.notes { grid-area: notes; margin: 1.5rem 0 0 1.5rem; }
#notice { margin: 0 0 0.75rem; padding: 0.75rem 1.1rem; border-radius: 1.25rem; background: var(--gold); color: var(--ink); }
#news { min-height: 3lh; text-align: center; text-wrap: balance; }

.tray:focus { outline: none; }

/* The net pulls away first, and then the view catches up with it while the ground falls away. */
.craft { height: 100%; }
.flying :global(.zoomable-frame) { animation: rise 6s 1.6s ease-in-out forwards, sway 9s 7.6s ease-in-out infinite; }

@keyframes rise { 50% { translate: 0 -15%; scale: 0.74; } to { translate: 0 -2%; scale: 0.9; } }
@keyframes sway { 50% { transform: translateY(-2%); } }
