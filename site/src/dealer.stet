// Chooses which balloons make an interesting hand. It works only by filling a net, so whatever it
// chooses can be placed.
import random
import ./gap { Gap }
import ./net { Net, began_alike }

// A hand has `size` balloons, none numbered above `highest`, and sets the player `forks` choices.
pub data Recipe { size: Int, highest: Int, forks: Int }

// One number fits two gaps, and a smaller balloon relies on it going into the right one. `needs`
// are the gaps to fill so that the choice comes up, and `decoy` is the wrong one.
data Fork { needs: List<Gap>, decoy: Gap }

// The rest of a hand is picked from this many of the roomiest gaps, so that the net ends up full.
const shortlist_size = 3

// Returns the net with the hand's balloons in it. The same seed gives the same hand.
pub fn deal(empty: Net, recipe: Recipe, seed: Int) -> Net {
  claim began_alike(result, empty)

  var rng = random.new(seed), net = empty
  var forks = find_forks(empty, recipe.highest)
  rng.shuffle(edit forks)
  decoys = add_forks(edit net, forks, recipe)

  while net.filled.size < recipe.size {
    gaps = net.open_gaps()
      .filter(gap => gap.number() <= recipe.highest and not decoys.has(gap))
      .sorted_by(gap => gap.number())
    chosen = rng.choice(gaps[..min(gaps.size, shortlist_size)]) else break
    net.fill(chosen)
  }

  net
}

// Returns the decoys, which have to stay empty.
fn add_forks(edit net: Net, forks: [Fork], recipe: Recipe) -> List<Gap> {
  var decoys = List<Gap>()
  for fork in forks {
    if decoys.size == recipe.forks { break }
    if decoys.any(decoy => decoy.number() == fork.decoy.number()) { continue }

    var trial = net
    for gap in fork.needs { trial.fill(gap) }
    fills_a_decoy = trial.filled.any(gap => gap == fork.decoy or decoys.has(gap))
    if trial.filled.size <= recipe.size and not fills_a_decoy {
      net = trial
      decoys.push(fork.decoy)
    }
  }

  decoys
}

fn find_forks(net: Net, highest: Int) -> List<Fork> {
  routes = net.first_gaps.flat_map(gap => routes_through([], gap, highest))
  var forks = List<Fork>()
  for route in routes {
    [.., home, dependent] = route else continue

    // If the smaller balloon could go somewhere else, the choice might not matter.
    if routes.count(other => other.last()?.number() == dependent.number()) > 1 { continue }
    for other in routes {
      [.., decoy] = other else continue
      if decoy == home or decoy.number() != home.number() { continue }
      forks.push(Fork { needs: route + other[..other.size - 1], decoy })
    }
  }

  forks
}

// A route is a list of gaps, each of which opens the next.
fn routes_through(before: [Gap], gap: Gap, highest: Int) -> List<List<Gap>> {
  if gap.number() > highest { return [] }
  route = before + [gap]
  [route] + gap.openings().flat_map(opening => routes_through(route, opening, highest))
}
