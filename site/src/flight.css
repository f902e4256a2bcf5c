.thread { fill: var(--tint); }
.wave { animation: appear 0.5s backwards; }

h2 { font-size: 1.8rem; }
h2, p { text-align: center; text-wrap: pretty; }
.choices { display: flex; flex-wrap: wrap; justify-content: center; gap: 0.5rem; }

@keyframes appear { from { opacity: 0; } }
