# A Sky Full of Balloons

A puzzle about circles that touch. A round net holds three balloons, and you have a hand of more.
The higher a balloon's number, the smaller it is, and only one number touches all three sides of a
gap. Place the whole hand, and the net fills with lace and rises. There are twelve nets.

It's a web page of HTML and SVG, written in Stet. Stet's pages are experimental, and this one has
only been tried in Chromium.

    stet run --watch                  # serves the page, and prints its address
    stet prove --thorough             # proves the claims
    stet test --thorough --scripts    # runs the tests, which need Node 22.15 and Chromium

## How to play

- Drag a balloon into a gap, or choose the balloon and then the gap. Tab and Enter work too. Scroll
  or pinch to zoom.
- The first net is filled by eye. After that, pointing at a gap shows the sum that gives its number.
- From the fourth net on, a number can fit two gaps, and only one of them opens a home for a smaller
  balloon.
- **Take back** (Ctrl+Z) returns your latest balloon, or one that you've clicked, with any that
  relied on it. **Hint** (H) marks a good move, or a balloon to take back.
- A net earns one star for flying, one for no misfits, and one for no hints or take-backs.
- **Your sky** opens any net. The browser keeps each net's latest game and its best stars. Once a
  net has flown, **New hand** deals it another, apart from the first, which has only one.

## The rules that it keeps

A balloon's number is 1 over its radius, and the net's is negative. Any four touching circles obey
Descartes's relation, (a + b + c + d)² = 2(a² + b² + c² + d²). The rules keep positions as whole
numbers too, so rounding never decides a fit.

| Rule | Proved | Only tested |
|-|-|-|
| Fits are exact | A number fits just when it's the larger solution of the relation for the gap's sides. That balloon touches all three sides exactly, and is smaller than each (gap.stet). | No balloon overlaps another or leaves the net. It's drawn in the right place, and the pointer finds the right gap. |
| A rejection is described correctly | The verdict is "too big" just when the number is below that of the balloon that fits, and "too small" just when it's above (gap.stet). A rejection changes neither the hand nor the net (game.stet). | The sentence that the page shows for each verdict. |
| Every hand can be placed | Whatever the dealer chooses, dropping its balloons in the order that it chose them empties the hand (`played_through` in game.stet). | The page offers the gaps that this needs. Each level deals a hand of its stated size, with a choice that matters from the fourth on. |
| No balloon is lost or made up | After any drops and take-backs, the hand and the net hold just the numbers that were dealt. Each balloon went into a gap that was open (game.stet, net.stet). | A balloon opens no gaps but its own three (`Gap.opens`, which the claims share with the code). Which balloons come back with one that's taken back. |

The proofs are about calls that return, so they don't rule out an overflow, which the levels' small
numbers are far from. Hints, dead ends, stars, saving, the lace, dragging and the layout are only
tested. No test listens to the sound.

## The code

It's all in site/src, with each file's tests and styles beside it.

| Part | Files |
|-|-|
| The proved rules | circle, gap, net, game |
| Other plain functions | dealer, levels, advice, attempt, logbook, layout, lace, words |
| State and input | play, pointer, sound |
| Views | app, masthead, board, hand, controls, notebook, flight, fleet, help, balloon, rigging, scenery |

A saved game is a seed and a list of moves, which are played again when it's opened. If the dealer
or a level changes, moves that are no longer legal are left out, and the stars stay.

The page uses Stet's look, icons, dialog, tooltips, shortcuts, extra/zoomable and extra/gestures. It
leaves out two parts that might seem to fit:

- extra/undo only steps back in order, and Take back can return any balloon.
- Toasts go away by themselves, and a verdict should stay by the hand while the player thinks.
