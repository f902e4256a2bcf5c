.miniature { display: block; width: 100%; height: auto; }
.miniature :global(.thread) { stroke: #241c52; stroke-width: 5; }
.waiting { opacity: 0.5; }

#distant { position: absolute; inset: 0; z-index: -2; }
.drifting { position: absolute; opacity: 0.8; animation: wander 14s ease-in-out infinite alternate; }
.spot-0 { left: 80%; top: 5%; width: 11vmin; }
.spot-1 { left: 9%; top: 66%; width: 10vmin; }
.spot-2 { left: 91%; top: 12%; width: 7vmin; }
.spot-3 { left: 72%; top: 70%; width: 7vmin; }
.spot-4 { left: 70%; top: 3%; width: 6vmin; }
.spot-5 { left: 25%; top: 4%; width: 6vmin; }
.spot-6 { left: 19%; top: 63%; width: 5vmin; }
.spot-7 { left: 2%; top: 74%; width: 5vmin; }
.spot-8 { left: 95%; top: 2%; width: 4vmin; }
.spot-9 { left: 75%; top: 15%; width: 4vmin; }
.spot-10 { left: 66%; top: 78%; width: 4vmin; }
.spot-11 { left: 89%; top: 77%; width: 5vmin; }

@keyframes wander { to { translate: 10% -14%; } }

.chooser { width: min(56rem, 100vw - 1.5rem); max-width: none; }
header { display: flex; justify-content: space-between; align-items: start; }
.nets { display: grid; grid-template-columns: repeat(auto-fill, minmax(min(8rem, 30%), 1fr)); gap: 0.4rem; }

.nets button { display: grid; justify-items: center; gap: 0.2rem; padding: 0.6rem 0.3rem; border-radius: 1rem; font-size: min(0.9rem, 3.1vw); }
.nets button:hover, .nets [aria-current="true"] { background: rgb(255 255 255 / 0.1); }
.stars { display: flex; color: #8d83ad; }
.earned { color: var(--gold); }
.earned :global(svg) { fill: currentColor; }
