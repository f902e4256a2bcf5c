// How a balloon looks, wherever it is.
import ./lace { tint_of }
import ./layout { Disc }

// A balloon is drawn at this radius and then scaled, so that its number scales with it.
const drawn_radius = 50.0

// The shading that every balloon shares. The page draws this once.
pub view Sheen() {
  <svg class="definitions" aria-hidden="true">
    <radialGradient id="sheen" cx="0.4" cy="0.36" r="0.68" fx="0.32" fy="0.26">
      <stop offset="0" stop-color="#fff" stop-opacity="0.6"/>
      <stop offset="0.5" stop-color="#fff" stop-opacity="0"/>
      <stop offset="0.6" stop-color="#5a1d6b" stop-opacity="0"/>
      <stop offset="1" stop-color="#5a1d6b" stop-opacity="0.42"/>
    </radialGradient>
  </svg>
}

// A balloon inside a net's drawing. The smaller it is, the more of it its number takes up.
pub view Balloon(number: Int, disc: Disc) {
  scale = disc.radius / drawn_radius

  <g transform="translate({disc.center.x} {disc.center.y}) scale({scale})">
    <Skin number={number} largest_font={16.0 + 32.0 / scale}/>
  </g>
}

// A balloon by itself, which fills the width of the element that it's in.
pub view LooseBalloon(number: Int) {
  <svg class="loose" viewBox="-50 -50 100 100" aria-hidden="true">
    <Skin number={number} largest_font={44.0}/>
  </svg>
}

view Skin(number: Int, largest_font: F64) {
  fitting_font = if number < 100 { 58.0 } else if number < 1000 { 45.0 } else { 35.0 }

  <g class="skin tint-{tint_of(number)}">
    <circle class="rubber" r={drawn_radius}/>
    <circle r={drawn_radius} fill="url(#sheen)"/>
    <path class="glint" d="M-38 -17 A41.6 41.6 0 0 1 -19 -37"/>
    <text dy="0.35em" font-size={min(largest_font, fitting_font)}>{number}</text>
  </g>
}
