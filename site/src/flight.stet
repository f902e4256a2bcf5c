// What's shown once a net is full.
import icons { Icon }
import ./attempt { Star }
import ./balloon { Balloon }
import ./circle { Circle }
import ./lace { lace_of, threads_of }
import ./layout { disc_of, radius_of }
import ./masthead
import ./net { Net }
import ./play

// The lace appears in waves. Each is given by the range of radii that it has.
const numbered_radius = 10.0
const fine_waves = [(6.0, numbered_radius), (3.5, 6.0), (2.0, 3.5), (1.0, 2.0)]

pub view Lace(net: Net) {
  live circles = lace_of(net, 1.0)

  <g id="lace" aria-hidden="true">
    for i, circle in @circles key i {
      disc = disc_of(net.rim, circle)
      if disc.radius < numbered_radius { continue }
      <g class="wave" style.animation-delay="{12.0 / disc.radius}s">
        <Balloon number={circle.number} disc={disc}/>
      </g>
    }
    for i, (low, high) in fine_waves key i {
      <g class="wave" style.animation-delay="{1300 + 200 * i}ms">
        <Threads
          rim={net.rim}
          circles={@circles.filter(circle => low <= radius_of(net.rim, circle.number) < high)}
        />
      </g>
    }
  </g>
}

pub view Threads(rim: Circle, circles: [Circle]) {
  for thread in threads_of(rim, circles) {
    <path class="thread tint-{thread.tint}" d={thread.path}/>
  }
}

pub view Farewell() {
  <h2>"Up it goes!"</h2>
  <ul id="stars">
    for star in Star.all {
      is_earned = play.attempt.has_earned(star)
      <li class.earned={is_earned}>
        <span role="img" aria-label={if is_earned { "Earned" } else { "Not earned" }}>
          <Icon name={icons.star}/>
        </span>
        {star.label}
      </li>
    }
  </ul>
  if play.attempt.level.is_filled_by_eye() {
    <p>
      "Here's the secret. Add a gap's three sides, double that, and take away the other circle "
      "that they all touch. That number fits."
    </p>
  }
  <div class="choices">
    <button on.click={play.deal_again()}>
      if play.attempt.level.has_one_hand() { "Play again" } else { "New hand" }
    </button>
    if play.attempt.level.next() is some(next) {
      <button class="primary" autofocus on.click={play.open(next)}>
        "Next net" <Icon name={icons.arrow_right}/>
      </button>
    } else {
      <button class="primary" autofocus on.click={masthead.show_nets()}>"See your sky"</button>
    }
  </div>
}
