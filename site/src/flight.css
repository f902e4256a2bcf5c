.thread { fill: var(--tint); }
.wave { animation: appear 0.5s backwards; }

h2 { font-size: 1.8rem; }
h2, p { text-align: center; text-wrap: pretty; }
#stars { display: grid; justify-content: center; gap: 0.2rem; padding: 0; list-style: none; }
#stars li { display: flex; gap: 0.5rem; color: #b3a9cf; text-decoration: line-through; }
#stars .earned { color: var(--gold); text-decoration: none; }
.earned :global(svg) { fill: currentColor; }

.choices { display: flex; flex-wrap: wrap; justify-content: center; gap: 0.5rem; padding-top: 0.4rem; }

@keyframes appear { from { opacity: 0; } }
