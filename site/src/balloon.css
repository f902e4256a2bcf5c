.definitions { position: absolute; width: 0; height: 0; }
.loose { display: block; width: 100%; height: auto; }
.rubber { fill: var(--tint); }
.glint { fill: none; stroke: #fff; stroke-width: 3; stroke-linecap: round; opacity: 0.6; }

text { fill: var(--ink); font-weight: 700; text-anchor: middle; text-rendering: geometricPrecision; }
