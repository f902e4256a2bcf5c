<svg xmlns="http://www.w3.org/2000/svg" viewBox="-6 -6 12 12">
  <circle r="6" fill="#1b1f4b"/>
  <circle cx="-3" r="3" fill="#62c6f2"/>
  <circle cx="3" r="3" fill="#ffb640"/>
  <circle cy="-4" r="2" fill="#ff7fa8"/>
  <circle cy="4" r="2" fill="#ff7fa8"/>
</svg>
