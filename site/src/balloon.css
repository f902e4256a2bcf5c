.definitions { position: absolute; width: 0; height: 0; }
.rubber { fill: var(--tint); }
.glint { fill: none; stroke: #fff; stroke-width: 3; stroke-linecap: round; opacity: 0.6; }

text { fill: var(--ink); font-weight: 700; text-anchor: middle; text-rendering: geometricPrecision; }
