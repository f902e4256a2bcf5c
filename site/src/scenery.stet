// The dawn sky and the hills. None of it takes part in the game.

pub view Sky(is_flying: Bool) {
  <div class="sky" class.flying={is_flying} aria-hidden="true">
    <svg class="stars">
      for star in 1..=70 {
        // Squares and cubes modulo a prime scatter well enough for stars.
        <circle
          cx="{star * star * 37 % 101}%"
          cy="{star * star * star * 13 % 97}%"
          r={0.6 + F64(star % 3) * 0.4}
        />
      }
    </svg>
    <div class="daylight"></div>
    for cloud in 1..=4 { <div class="cloud cloud-{cloud}"></div> }
  </div>
}

// The ground is level with the bottom of the element that this is drawn in.
pub view Hills(is_flying: Bool) {
  <div class="land" class.flying={is_flying} aria-hidden="true">
    <div class="sun"></div>
    <svg viewBox="0 0 1600 200" preserveAspectRatio="none">
      <path class="far" d="M0 70 Q140 0 320 55 T640 70 T980 60 T1300 50 T1600 20 V200 H0 Z"/>
      <path class="middle" d="M0 90 Q200 140 420 105 T860 115 T1260 100 T1600 110 V200 H0 Z"/>
      <path class="near" d="M0 150 Q240 185 520 160 T1080 158 T1600 140 V200 H0 Z"/>
    </svg>
  </div>
}
