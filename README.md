# A Sky Full of Balloons

A puzzle about circles that touch. A round net holds three balloons, and you have a hand of more.
The higher a balloon's number, the smaller it is, and only one number touches all three sides of a
gap. Place the whole hand, and the net fills with lace and rises. There are twelve nets.

It's a web page of HTML and SVG, written in Stet. Stet's pages are experimental, and this one has
only been tried in Chromium.

    stet run --watch                  # serves the page, and prints its address
    stet prove --thorough             # proves the claims
    stet test --thorough --scripts    # runs the tests, which need Node 22.15 and Chromium

## How to play

- Drag a balloon into a gap, or choose the balloon and then the gap. Scroll or pinch to zoom.
- A tap anywhere in the net does just what a click at that point does, at any zoom, with the pencil
  on or off. So does a double tap.
- A double click or double tap zooms too, unless it drops a balloon. Then it's that one drop and
  nothing more. A zoomed net is framed in rope, and a drop only lands in a part of it that shows.
- Tab goes through the gaps, showing the held balloon in each at its true size unless the pencil is
  on, and then through the placed balloons. Enter or Space chooses one. Holding either, or a
  shortcut, counts as one press. Only the keyboard shows a balloon in a gap like that, and never
  during a drag.
- The first net is filled by eye. After that, pointing at a gap shows the sum that gives its number.
- From the fourth net on, a number can fit two gaps, and only one of them opens a home for a smaller
  balloon.
- **Take back** (Ctrl+Z) returns your latest balloon, or one that you've chosen, with any that
  relied on it. **Hint** (H) marks a good move, or a balloon to take back.
- A net earns one star for flying, one for no misfits, and one for no hints or take-backs.
- **Start over** keeps the hand and restores the stars. Learning a hand and then flying it cleanly
  is fair.
- **Your sky** opens any net. The browser keeps each net's latest game and its best stars. Once a
  net has flown, **New hand** deals it another, apart from the first, which has only one. Tabs on
  the same net share its game. A reload opens the net last played in any tab.
- At 360 by 640, every net is at least 270 pixels wide while it's played, and is in view with the
  sum, the hand, the verdict and Pencil. The buttons below them may need a scroll.
- With the browser's usual font, in any window of at least 320 by 256, the net is at least 170 pixels
  wide while it's played. The page may scroll down, but not sideways, and the sum, the hand, the
  verdict and every button are within reach. Below a width of 568, the sum and the hand go under the
  net, whichever way up the window is.
- Pencil, Inflate and the zoom buttons never overlap, in any such window, or with a font of 16 to 24
  pixels in a window of at least 1280 by 650. From 568 to about 630 wide and under 300 high, Inflate
  lies over the net's edge, which a zoom can bring out.
- The words on every button that can be pressed have a contrast of at least 4.5 to 1, in light mode
  and dark, and under the pointer. That includes Dismiss, on the notice that a save failed.
- If the saved games can't be read, the sky starts empty, and the page says so until a game has next
  been saved. That save keeps the old text under "logbook.unread". A tab that has already read the
  games keeps them instead, and saves them again at its next move.

## Planning in pencil

- **Pencil** (P) turns the pencil on and off, in any net but First Light, until it flies. A net
  that's replayed has it again. A hint, a reload, Start over, New hand and opening a net turn it off.
  A move in another tab doesn't, unless it flies the net.
- With the pencil on, a drop sketches the balloon's number into the gap, and the balloon stays in
  the hand, which shows how often it's sketched. Right or wrong, a sketch is an outline that touches
  the gap's three sides, and its sum ends in "?". Sketching onto it changes only its number.
- A sketch opens three gaps. Their sums and descriptions use your numbers, lowest first. A chain of
  sketches, each in a gap that the last one opened, is at most six long. Tab reaches the sketches
  after the gaps.
- With the pencil on, the held balloon isn't shown at its true size, since holding it up to an
  outline would give the answer away.
- With the pencil on, Take back and Ctrl+Z become **Rub out**. That removes the sketch that you've
  chosen, or else the latest, with any that rely on it. Changing a sketch's number neither chooses it
  nor makes it the latest.
- **Inflate** drops the sketches as real balloons, earliest first, and each is a separate drop. It
  stops at the first misfit, which costs its star, and that sketch and the later ones stay. If a
  number is sketched more often than the hand holds it, nothing is dropped, and the page names the
  lowest such number.
- With the pencil off, sketches show faintly, and only real gaps take drops. A fit replaces the sketch
  in its gap, and those that relied on it stay. A take-back rubs out those that relied on a balloon
  that it returns. Misfits, hints and dead ends ignore sketches.
- While a balloon is held with the pencil off, sketches show only their numbers. That includes a
  balloon that a hint has picked.
- Sketches are saved with their game. Flying, Start over and New hand clear them.

## Gaps that are too small

- An empty gap is crossed out when its sum comes to more than the highest number left in the hand.
  An equal one isn't, and First Light has no crosses.
- A small, quiet × takes the place of its dot, and doesn't brighten when a balloon is picked. Its
  name ends ", too small for your hand", and the note under its sum says so too. It can be pointed
  at, reached by Tab and dropped in like any other gap.
- The sum is the one that the page shows. Beside a sketch it uses your number, right or wrong, so a
  cross never tells which, and may go when that number is put right. A balloon that's only sketched
  is still in the hand.
- With the pencil on, a gap that holds a sketch isn't empty, and has no cross. With the pencil off it
  takes drops again, so it has a dot or a cross below the sketch's number.
- A balloon that's really dropped into a crossed-out gap never fits. The crosses change no verdict,
  hint, dead end or star, and nothing about them is saved.

## The rules that it keeps

A balloon's number is 1 over its radius, and the net's is negative. Any four touching circles obey
Descartes's relation, (a + b + c + d)² = 2(a² + b² + c² + d²). The rules keep positions as whole
numbers too, so rounding never decides a fit.

The proofs cover the rules, and not the page around them. For every rule below, it's only tested that
a click, tap, drag or key makes the move that was meant, and that the page shows the result rightly:
the balloons, gaps, sketches, crosses, sums, counts, sentences and stars. The tests play all twelve
nets on the page and read them back.

| Rule | Proved | Also only tested |
|-|-|-|
| Fits are exact | A number fits just when it's the larger solution of the relation for the gap's sides. That balloon touches all three sides exactly, is smaller than each, and opens three different gaps (gap.stet). | Each balloon is drawn at its true place and size. |
| The gaps are real | A net starts with its level's three balloons and the four gaps around them. With the pencil off, the gaps on offer are just the open ones, and each lies between circles of the net (net.stet, levels.stet). No balloon overlaps another or leaves the net (packing.stet). | No gap is offered twice. The gaps on offer with the pencil on. The lace of a flown net. |
| A rejection is described correctly | A balloon is called "too big" just when its number is below the one that fits, and "too small" just when it's above (gap.stet, words.stet). A rejection changes neither the hand nor the net (attempt.stet). | The rest of the sentence, which names the sides and says to go higher or lower. |
| Every hand can be placed | Any hand that's dealt, in any net, can be placed completely by ordinary drops, with no misfit or help (`flown` in attempt.stet). | Each net does deal a hand, of its stated size, with a choice that matters from the fourth on. |
| No balloon is lost or made up | After any drops and take-backs, the hand and the net hold just the numbers that were dealt, and each balloon went into a gap that was open. A take-back returns the chosen balloon, those that relied on it, and no others (attempt.stet, game.stet, net.stet). | Which balloon the Take back button chooses. |
| Help is honest | A game counts as a dead end just when balloons are left and none fits an open gap. A hint is always a move that can be made (advice.stet, attempt.stet). | Following hints wins the game, and a hint only says that a hand can't be finished when that's so. |
| Stars are earned | There's no star until the hand is empty. A misfit costs one, a hint or a take-back costs another, and no other move costs any (attempt.stet). Recording a game keeps that net's best stars, and leaves the other nets alone (logbook.stet). | |
| A saved game comes back | A game that's saved and resumed has the same deal, the same balloons in the same gaps, and the same stars lost. Even a damaged save can't add a balloon that wasn't dealt, or put one in a gap that wasn't open (attempt.stet). | Sketches come back too. The page saves after every move, and gets the right game back from the browser's storage, with one tab or two. |
| The pencil is free | Sketching and rubbing out never change the hand, the net or the stars. Sketching adds one sketch, in an empty gap of its own, or changes one sketch's number. A fit removes only the sketch in its gap, unless the net flies, and a misfit or a hint removes none. Rubbing out and taking back remove only the chosen sketch and those that lose their gap (attempt.stet, sketch.stet). | The limit of six. Which sketch Rub out chooses. The sketches that are left after Rub out or Take back keep their order, which Inflate follows. |
| Inflating is dropping | If a number is sketched more often than the hand holds it, nothing changes. Otherwise just the sketches before the first wrong one become balloons, in order, and the rest stay unless the net flies. It counts as a misfit just when one is wrong, and never as help (attempt.stet). | The number that a refusal names. The result equals that of the same drops made one at a time. |
| The pencil gives nothing away | Only one small part: looking up a sketch's number gives the one that you wrote, right or wrong (sketch.stet). | The page never tells the true number, or holds a balloon up to an outline at its true size. Right and wrong sketches look and read alike, apart from the crosses that follow from your numbers. |
| No real drop fits a crossed-out gap | Outside First Light, and while balloons are left, a gap counts as too small just when its sum, by your numbers, is more than each of them. If such a gap takes real drops, nothing in the hand fits it, whatever is sketched (crosses.stet, packing.stet). | Just the empty gaps that count as too small are crossed out. A cross stays inside its gap, and a drop there is judged as any other. |

The layout, the preview in a gap, the notices, and that a finger chooses what a mouse does are only
tested too, at a sample of window sizes and points, and with Chromium's emulated touch. No test
listens to the sound, and pixels are read only for the buttons' contrast. So the look of the rope, the
sketches, the dots and the crosses, and that no star shows through the net, were checked by eye. A
sketch plays no sound.

The proofs say that an answer is right, and not that the page can't stop with an error first. They
don't rule out an overflow, though the nets' small numbers are far from one. Three things are checked
each time they're needed, instead of being proved: that a net's first four circles can all touch,
which is tested for all twelve; that a hint can be found until the game is won; and that Inflate has
an open gap and a balloon for each of its drops.

## The code

It's all in site/src, with each file's tests and styles beside it. The tests in touch, preview and
windows cut across several files. A page test can't change the browser's font or read a color, so two
scripts in test/ check those on the built page.

| Part | Files |
|-|-|
| The proved rules | circle, gap, net, game, sketch, attempt, crosses |
| The proof that balloons don't overlap, and that no sketch is in a balloon's place | packing |
| Plain functions, with some claims | dealer, levels, advice, logbook, words |
| Plain functions for drawing | layout, lace |
| State and input | play, pointer, echo, viewport, sound |
| Views | app, masthead, board, hand, controls, pencil, notebook, flight, fleet, help, balloon, rigging, scenery |

A saved game is a seed, a list of moves and a list of sketches, which are made again when it's
opened. If the dealer or a level changes, those that are no longer legal are left out, and the stars
stay.

Only a chain's length limits the sketches. With 160 of them a move takes about a fifth of a second,
and with a fresh net sketched full, which is 1,456, it takes a few seconds.

The page uses Stet's look, icons, dialog, tooltips, shortcuts, extra/zoomable and extra/gestures. It
leaves out two parts that might seem to fit:

- extra/undo only steps back in order, and Take back can return any balloon.
- Toasts go away by themselves, and a verdict should stay by the hand while the player thinks.
