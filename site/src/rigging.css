.cords { fill: none; stroke: var(--rope); stroke-width: 1.4; stroke-opacity: 0.2; }
.lines { fill: none; stroke: #d3a874; stroke-width: 4; }
.hoop { fill: none; stroke: var(--rope); stroke-width: 11; }
.twist { fill: none; stroke: #b98d5f; stroke-width: 11; stroke-dasharray: 0.4 1.6; }
.basket { fill: #a9683c; }
.weave { fill: none; stroke: #dba368; stroke-width: 6; stroke-dasharray: 10 12; stroke-linecap: round; }
.rail { fill: #74402a; }
.tag rect { fill: var(--rope); }
.tag text { fill: var(--ink); font-size: 30px; font-weight: 700; text-anchor: middle; }
