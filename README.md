# A Sky Full of Balloons

This is a puzzle about circles that touch. A round net holds three balloons, and you have a hand of
more. The higher a balloon's number, the smaller it is, and only one number touches all three sides
of a gap. Each balloon that fits opens three new gaps. Place the whole hand, and the net fills with
lace and rises. There are twelve nets.

The game is a web page of HTML and SVG, written in Stet.

## How to play

You need Stet, and Node 22.15 or later. Run this in the project's folder, and open the address that
it prints.

    stet run --watch

### Your first two nets

The first net, First Light, is filled by eye. It holds two 2s with a 3 above them, and your hand is
one 3 and four 6s. Drag a balloon into a gap, or choose the balloon and then the gap. These five
drops fly the net:

1. Put the 3 in the large gap at the bottom, below the two 2s.
2. Put a 6 at the upper left, between the net, a 2 and the top 3.
3. Put a 6 in the matching gap at the upper right.
4. Put a 6 at the lower left, between the net, a 2 and the 3 that you placed.
5. Put the last 6 in the matching gap at the lower right.

From then on, pointing at a gap shows the sum that gives its number. **Add the gap's three sides,
double that, and take away the other circle that touches all three.** The net counts as a circle too.
Its number hangs below it, and is negative, since it curves the other way.

Press **Next net** to open Dewfall, where the net is −2 and holds a 3, a 6 and a 7. Point at the
large gap on the right, between the net, the 3 and the 6. The other circle that touches those three
is the 7, so the page shows this:

    2 × (−2 + 3 + 6) − 7 = 14 − 7 = ?

That comes to 7. Drop your 7 there, and the page says "7 fits exactly, and opens three new gaps."

### Moves and stars

- A balloon that's too big or too small for its gap is a misfit, and stays in your hand.
- From the fourth net on, a number can fit two gaps, and only one of them opens a home for a smaller
  balloon.
- Scroll or pinch to zoom in on the small gaps.
- **Take back** (Ctrl+Z) returns your latest balloon, or one that you've chosen, with any that
  relied on it. **Hint** (H) marks a good move, or a balloon to take back.
- A net earns one star for flying, one for no misfits, and one for no hints or take-backs.
- **Start over** keeps the hand and restores the stars. Learning a hand and then flying it cleanly
  is fair.
- **Your sky** opens any net. Once a net has flown, **New hand** deals it another, apart from the
  first, which has only one.
- A small × crosses out an empty gap whose sum is more than the highest number left in your hand.
  A gap whose sum equals that number keeps its dot, and First Light has no crosses.

### Planning in pencil

- **Pencil** (P) turns the pencil on and off, in any net but First Light, until it flies.
- With the pencil on, a drop sketches the balloon's number into the gap. The balloon stays in the
  hand, which shows how often it's sketched. Right or wrong, a sketch is an outline that touches the
  gap's three sides, and its sum ends in "?".
- A sketch opens three gaps of its own, whose sums and descriptions use your numbers, lowest first.
  A chain of sketches, each in a gap that the last one opened, is at most six long.
- With the pencil on, Take back and Ctrl+Z become **Rub out**. That removes the sketch that you've
  chosen, or else the latest, with any that rely on it.
- **Inflate** drops the sketches as real balloons, earliest first, and each is a separate drop. It
  stops at the first misfit, which costs its star, and that sketch and the later ones stay. If a
  number is sketched more often than the hand holds it, nothing is dropped, and the page names the
  lowest such number.

[The finer rules](#the-finer-rules) has the rest, including how to play by keyboard.

## What's proved, and what's only tested

    stet prove --thorough             # proves the claims
    stet test --thorough --scripts    # runs the tests, which also need Chromium

A balloon's number is 1 over its radius. Any four touching circles obey Descartes's relation,
(a + b + c + d)² = 2(a² + b² + c² + d²), and a gap's sum comes from that. The rules keep positions as
whole numbers too, so rounding never decides a fit.

The proofs cover the rules, and not the page around them. For every rule below, it's only tested that
a click, tap, drag or key makes the move that was meant, and that the page shows the result rightly:
the balloons, gaps, sketches, crosses, sums, counts, sentences and stars. The tests play all twelve
nets on the page and read them back.

| Rule | Proved | Only tested |
|-|-|-|
| Fits are exact. | A number fits just when it's the larger solution of the relation for the gap's sides. That balloon touches all three sides exactly, is smaller than each, and opens three different gaps (gap.stet). | Each balloon is drawn at its true place and size. |
| The gaps are real. | A net starts with its level's three balloons and the four gaps around them. With the pencil off, the gaps on offer are just the open ones, and each lies between circles of the net (net.stet, levels.stet). No balloon overlaps another or leaves the net (packing.stet). | No gap is offered twice. The right gaps are on offer with the pencil on. A flown net gets the right lace. |
| A rejection is described correctly. | A balloon is called "too big" just when its number is below the one that fits, and "too small" just when it's above (gap.stet, words.stet). A rejection changes neither the hand nor the net (attempt.stet). | The rest of the sentence names the sides, and says to go higher or lower. |
| Every hand can be placed. | Any hand that's dealt, in any net, can be placed completely by ordinary drops, with no misfit or help (playthrough.stet). | Each net does deal a hand, of its stated size, with a choice that matters from the fourth on. |
| No balloon is lost or made up. | After any drops and take-backs, the hand and the net hold just the numbers that were dealt, and each balloon went into a gap that was open. A take-back returns the chosen balloon, those that relied on it, and no others (attempt.stet, game.stet, net.stet). | The Take back button chooses the right balloon. |
| Help is honest. | A game counts as a dead end just when balloons are left and none fits an open gap. A hint is always a move that can be made (advice.stet, attempt.stet). | Following hints wins the game, and a hint only says that a hand can't be finished when that's so. |
| Stars are earned. | There's no star until the hand is empty. A misfit costs one, a hint or a take-back costs another, and no other move costs any (attempt.stet, attempt/stars.stet). Recording a game keeps that net's best stars, and leaves the other nets alone (logbook.stet). | |
| A saved game comes back. | A game that's saved and resumed has the same deal, the same balloons in the same gaps, and the same stars lost. Even a damaged save can't add a balloon that wasn't dealt, or put one in a gap that wasn't open (attempt/resuming.stet). | Sketches come back too. The page saves after every move, and gets the right game back from the browser's storage, with one tab or two. |
| The pencil is free. | Sketching and rubbing out never change the hand, the net or the stars. Sketching adds one sketch, in an empty gap of its own, or changes one sketch's number. A fit removes only the sketch in its gap, unless the net flies, and a misfit or a hint removes none. Rubbing out and taking back remove only the chosen sketch and those that lose their gap (attempt.stet, attempt/planning.stet, sketch.stet). | A chain stops at six. Rub out chooses the right sketch. The sketches that are left after Rub out or Take back keep their order, which Inflate follows. |
| Inflating is dropping. | If a number is sketched more often than the hand holds it, nothing changes. Otherwise just the sketches before the first wrong one become balloons, in order, and the rest stay unless the net flies. It counts as a misfit just when one is wrong, and never as help (attempt/planning.stet). | A refusal names the right number. The result equals that of the same drops made one at a time. |
| The pencil gives nothing away. | Only one small part is proved: looking up a sketch's number gives the one that you wrote, right or wrong (sketch.stet). | The page never tells the true number, or holds a balloon up to an outline at its true size. Right and wrong sketches look and read alike, apart from the crosses that follow from your numbers. |
| No real drop fits a crossed-out gap. | Outside First Light, and while balloons are left, a gap calls for a cross just when its sum, by your numbers, is more than each of them. If such a gap takes real drops, nothing in the hand fits it, whatever is sketched (crosses.stet, packing.stet). | Just the empty gaps that call for a cross have one. A cross stays inside its gap, and a drop there is judged as any other. |

The layout, the preview in a gap, the notices, and that a finger chooses what a mouse does are only
tested too, at a sample of window sizes and points. No test listens to the sound, and pixels are read
only for the buttons' contrast. So the look of the rope, the sketches, the dots and the crosses, and
that no star shows through the net, were checked by eye.

The proofs say that an answer is right, and not that the page can't stop with an error first. They
don't rule out an overflow, though the nets' small numbers are far from one. Three things are checked
each time they're needed, instead of being proved: that a net's first four circles can all touch,
which is tested for all twelve; that a hint can be found until the game is won; and that Inflate has
an open gap and a balloon for each of its drops.

## The finer rules

### The mouse, a finger and the keyboard

- A tap or a double tap anywhere in the net does just what the same clicks at that point do, at any
  zoom, with the pencil on or off.
- A double click zooms, unless it drops a balloon. Then it's that one drop and nothing more.
- A zoomed net is framed in rope, and a drop only lands in a part of it that shows.
- Tab goes through the gaps, then the sketches if the pencil is on, and then the placed balloons.
  Enter or Space chooses one. Holding either, or a shortcut, counts as one press.
- The held balloon is previewed, at its true size, in the gap that Tab has reached. Only the keyboard
  gets a preview, and never during a drag.

### Sketches

- A hint, a reload, Start over, New hand and opening a net turn the pencil off. A move in another tab
  doesn't, unless it flies the net. A net that's replayed has its pencil again.
- Sketching onto a sketch changes only its number, and neither chooses it nor makes it the latest.
  A sketch plays no sound.
- A balloon at its true size never shows along with an outline, since that would give the answer
  away. With the pencil on, the held balloon isn't shown at that size, and has no preview. With it
  off, sketches show only their numbers while a balloon is held, even one that a hint has picked.
- With the pencil off, sketches show faintly, and only real gaps take drops. A fit replaces the sketch
  in its gap, and those that relied on it stay. A take-back rubs out those that relied on a balloon
  that it returns. Misfits, hints and dead ends ignore sketches.
- Flying, Start over and New hand clear the sketches.

### Crosses

- A cross is quiet. It takes the place of its gap's dot, and doesn't brighten when a balloon is
  picked. The gap's name ends ", too small for your hand", and the note under its sum says so too.
- A crossed-out gap can be pointed at, reached by Tab and dropped in like any other, though no real
  drop fits it. The crosses change no verdict, hint, dead end or star.
- A cross follows the sum that the page shows. Beside a sketch, the sum uses your number, right or
  wrong, so a cross never tells which, and may go when that number is put right. A balloon that's
  only sketched still counts as in the hand.
- With the pencil on, a gap that holds a sketch isn't empty, and has no cross. With the pencil off it
  takes drops again, so it has a dot or a cross below the sketch's number.

### Saved games

- The browser keeps each net's best stars, and its latest game with its sketches. Nothing about the
  crosses is saved.
- Tabs on the same net share its game. A reload opens the net that was last played in any tab.
- A saved game is a seed, a list of moves and a list of sketches, which are made again when it's
  opened. If the dealer or a level changes, those that are no longer legal are left out, and the
  stars stay.
- If the saved games can't be read, the sky starts empty, and the page says so until a game has next
  been saved. That save keeps the old text under "logbook.unread". A tab that has already read the
  games keeps them instead, and saves them again at its next move.

### Windows and contrast

Sizes are in pixels, and are for the browser's usual font unless a rule gives another.

- The sum is to the left of the net and the hand to its right, in a window over 1180 wide and over
  560 high. Both are under the net in an upright window up to 1180 wide, and in any window under 568
  wide. Otherwise both are to its right.
- In any window of at least 320 by 256, the net is at least 170 wide while it's played. The page may
  scroll down, but not sideways, and the sum, the hand, the verdict and every button are within reach.
- At 360 by 640, every net is at least 270 wide while it's played, and is in view with the sum, the
  hand, the verdict and Pencil. The buttons below them may need a scroll.
- Pencil, Inflate and the zoom buttons never overlap in a window of at least 320 by 256, or with a
  font of 16 to 24 in a window of at least 1280 by 650.
- The words on every button that can be pressed have a contrast of at least 4.5 to 1, in light mode
  and dark, and under the pointer. That includes Dismiss, on the notice that a save failed.

## Known limits

- Stet's pages are experimental. This one has only been tried in Chromium, with emulated touch.
- On a small phone on its side, the hills stop short of the window's right edge. At 640 by 360 they
  stop 24 pixels short.
- In a window from 568 to about 630 wide and under 300 high, Inflate lies over the net's edge, which
  a zoom can bring out.
- Only a chain's length limits the sketches. With 160 of them a move takes about a fifth of a second,
  and with a fresh net sketched full, which is 1,456, it takes a few seconds.

## The code

The code is in site/src, with each file's tests and styles beside it.

| Part | Files |
|-|-|
| The proved rules | circle, gap, net, game, sketch, crosses, and attempt with its parts in attempt/ |
| The proof that balloons don't overlap, and that no sketch is in a balloon's place | packing |
| The proof that every hand can be placed | playthrough |
| Plain functions, with some claims | dealer, levels, advice, logbook, words |
| Plain functions for drawing | layout, lace |
| The page's state | play, attention, saves, viewport, sound |
| The mouse and fingers | pointer, click, drag |
| Views | app, masthead, board, hand, controls, pencil, notebook, flight, fleet, help, balloon, rigging, scenery |

To follow a press from start to end, read the top of click.stet or drag.stet. Every media query
about the window's size is in site/layouts.css, which begins by naming the layouts.

The page tests share their steps through helpers.tests. Those in touch.tests, preview.tests and
windows.tests cut across several files. A page test can't change the browser's font or read a color,
so two scripts in test/ check those on the built page.

The page uses Stet's look, icons, dialog, tooltips, shortcuts, extra/zoomable and extra/gestures. It
leaves out two parts that might seem to fit:

- extra/undo only steps back in order, and Take back can return any balloon.
- Toasts go away by themselves, and a verdict should stay by the hand while the player thinks.
