// The ropes and the basket, in the units of a net's drawing.
import ./layout { net_radius }
import ./words { signed }

// The cords curve like a globe's lines of longitude, which makes the net look round.
pub view Mesh() {
  // The air is solid, since a star that showed through would look like a gap's dot.
  <linearGradient id="air" x2="0" y2="1">
    <stop offset="0" stop-color="#1b1948"/>
    <stop offset="0.55" stop-color="#3a295f"/>
    <stop offset="1" stop-color="#744668"/>
  </linearGradient>
  <circle class="air" r={net_radius} fill="url(#air)"/>
  for angle in [45, -45] {
    <g class="cords" transform="rotate({angle})">
      <path d="M0 {-net_radius} V{net_radius}"/>
      for step in 1..9 {
        <ellipse rx={net_radius * F64(step * 10).to_radians().sin()} ry={net_radius}/>
      }
    </g>
  }
}

// The hoop lies just outside the net's circle, so balloons touch its inner edge.
pub view Rigging() {
  <path class="lines" d="M-290 415 L-52 596 M-140 486 L-20 596 M140 486 L20 596 M290 415 L52 596"/>
  <circle class="hoop" r={net_radius + 5.5}/>
  <circle class="twist" r={net_radius + 5.5} pathLength="400"/>
  <path class="basket" d="M-56 600 H56 L49 660 Q47 672 35 672 H-35 Q-47 672 -49 660 Z"/>
  <path class="weave" d="M-50 620 H52 M-40 633 H50 M-48 646 H48 M-38 659 H44"/>
  <rect class="rail" x="-63" y="592" width="126" height="17" rx="8"/>
}

// The net has a number too, which hangs below it.
pub view Tag(number: Int) {
  <g class="tag">
    <path class="lines" d="M0 510 V526"/>
    <rect x="-39" y="524" width="78" height="42" rx="12"/>
    <text y="545" dy="0.35em">{signed(number)}</text>
  </g>
}
