// Shows the whole-number pattern at work in one gap. It leaves the last step to the player.
import ./circle { Circle }
import ./gap { Gap }
import ./lace { tint_of }
import ./play
import ./sketch { number_on, penciled_on, sides_in_order, sum_for }
import ./words { signed }

pub view Notebook() {
  <section id="notebook" class="panel">
    if not play.knows_pattern {
      <h2>"A hidden pattern"</h2>
      <p>"The higher its number, the smaller a balloon is."</p>
      <p class="detail">
        "The numbers around a gap give away the one that fits. Fill this net by eye, and you'll "
        "learn how."
      </p>
    } else if play.shown is some(gap) {
      <h2>"The pattern"</h2>
      <Working gap={gap} is_filled={play.game.net.filled.has(gap)}/>
    } else {
      <h2>"The pattern"</h2>
      <p>
        "Add a gap's three sides, double that, and take away the other circle that they all touch."
      </p>
      <p class="detail">
        "The net counts as {signed(play.rim.number)}, since it curves the other way. "
        "Point at a gap to see its sum."
      </p>
    }
  </section>
}

view Working(gap: Gap, is_filled: Bool) {
  terms = sides_in_order(play.sketches, gap)
  sum = sum_for(play.sketches, gap)

  <div class="working">
    <p>
      "2 × ("
      <Term circle={terms[0]}/>
      " + "
      <Term circle={terms[1]}/>
      " + "
      <Term circle={terms[2]}/>
      ") − " <Term circle={gap.far} is_far={true}/>
    </p>
    <p>
      "= {sum.doubled_sides} {if sum.far < 0 { "+" } else { "−" }} {sum.far.abs()} = "
      <strong>
        if is_filled { "{gap.number()}" } else { "?" }
      </strong>
    </p>
  </div>
  if is_filled {
    <Relation numbers={[gap.a.number, gap.b.number, gap.c.number, gap.number()]}/>
  } else if play.is_crossed_out(gap) {
    <p class="detail">"This gap is too small for anything in your hand."</p>
  } else {
    <p class="detail">
      "Solid rings mark the gap's three sides. The dashed ring is the other circle that they all touch."
    </p>
  }
}

view Term(circle: Circle, is_far: Bool = false) {
  number = number_on(play.sketches, circle)

  <span
    class="term tint-{tint_of(number)}"
    class.rim={number < 0}
    class.penciled={penciled_on(play.sketches, circle) is not none}
    class.far={is_far}
  >
    {signed(number)}
  </span>
}

view Relation(numbers: [Int]) {
  squares = numbers.sum(number => number * number)

  <p class="detail">
    "When four circles touch, their sum squared is twice the sum of their squares: "
    <span id="relation">"{numbers.sum()}² = 2 × {squares.with_commas()}"</span> "."
  </p>
}
