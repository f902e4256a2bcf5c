# Reviews

The four bugs below have since been fixed, and Pencil no longer covers Zoom in.

## 2027-01-08, a second look, at 32a26f5

Three bugs, all in what the page shows. None loses a game or a star. The earlier review's bug, below,
is still open, and matters more. Everything was tried on the built page in Chromium, with emulated
window sizes and touch. No real phone or other browser was tried.

### Bug 1: in a small window that's wider than it's tall, the net shrinks to nothing

**Input.** Open Crossroads at 360 by 320, which is half of a 360 by 640 phone in split screen. Cirrus
does the same.

**The right answer.** The net shows, at a size that can be played, even if the page has to scroll.
There's no game without it. At 320 by 360, which is the same window upright, it's 200 pixels wide.

**What it did.** The hand, the verdict and the buttons show, but there's no net, and the page doesn't
scroll to one. In the first four rows, Zoom in is out of reach too.

| Window | As in | The net's width |
|-|-|-|
| 360 by 320 | a phone in split screen | **none** |
| 412 by 400 | a larger phone in split screen | **29 pixels** |
| 320 by 256 | 1280 by 1024, with the browser's zoom at 400% | **none** |
| 455 by 256 | 1366 by 768, at 300% | 70 pixels |
| 500 by 480 | a small desktop window | 112 pixels |

### Bug 2: after a tap on a dot, a dragged balloon shows twice, once in the wrong gap

**Input.** On a touch screen of 390 by 844, open a fresh Crossroads. Tap the dot between the net, 21
and 32, to read its sum. Then drag the 44 by finger to the gap between the net, 21 and 29, and hold it
there.

**The right answer.** One 44 shows in the net, above the finger. README.md gives the preview in a gap
to Tab, and no key was pressed.

**What it did.** A second, paler 44 sits in the tapped gap during the drag. It hides that gap's dot,
and overlaps the 32 and the rim. The drop itself goes to the right gap. With a mouse, clicking the
cross between 21, 29 and 32 and then pressing H draws the 44 there, while the hint marks another gap.

### Bug 3: Dismiss can hardly be read on the notice that a save failed

**Input.** Block the site's storage, or fill it, and place a balloon. The page says "Your changes
couldn't be saved on this device."

**The right answer.** Its Dismiss button is as readable as the others. At 360 by 640 it has to be
used, since the notice covers Next net, or High Noon's last row of balloons and the verdict.

**What it did.** The word is nearly black on dark purple, a contrast of 1.5 to 1, in light mode and
dark. The button does work.

### For the owner to decide

Both are small.

- With the browser's font at 24 pixels, at 1280 by 650, Pencil covers half of Zoom in.
- At 640 by 360, the hills stop 24 pixels short of the window's right edge.

### Tried, with nothing found

- The first 200 deals of every net, which are 327 different hands, against a separate solver. Each
  has its stated size and can be finished. From the fourth net on, each has a fit that leads to a
  dead end, and before that none has.
- About 9,000 random steps in 103 games, with keys, the wheel, a second finger, cancelled touches and
  resizes in the middle of drags. Nothing panicked, the save always had as many balloons and sketches
  as the page, and no dragged balloon showed at its true size along with an outline.
- Five later hands of every net at 360 by 640. The net stayed over 270 pixels wide, with the verdict
  in view.
- Leaving the page, playing in another tab, and coming back by the Back button. It caught up.
- Storage that's blocked from the start. Stars were kept for the visit, across nets.
- Start over at 13 window sizes. "Empty the net" never lay under a double click's second press.
- Shortcuts with Caps Lock, Shift, Ctrl and Alt, and Ctrl+Z on a Russian keyboard. A pinch with a
  balloon held, taps that slide up to 10 pixels, and forced colors with reduced motion.

## 2027-01-08, at 53470b3

One bug, on touch screens. Everything was tried on the built page in Chromium, with its touch
emulation for phones. No real phone or other browser was tried.

### Bug: a tap on the middle of a small balloon or sketch counts as a tap on a gap beside it

**Input.** On a touch screen of 360 by 640, open a fresh High Noon, and don't zoom. Place 24 between
the net, 12 and 17, then 113 between 12, 17 and 24, and then 33 between the net, 12 and 20. The 113
is 17 pixels wide. Each row starts from there, and taps its exact center.

| Steps | The right answer, which a mouse gets | What a finger gets |
|-|-|-|
| Pick the 41, and tap the 113. | Nothing is dropped. The 41 stays held, with no star lost. | "41 is too big for the gap between 12, 17 and 113. It needs a higher number." The misfit is saved, and **its star is lost**. |
| Tap the 113, with nothing held. | It's chosen, and the button reads "Take back 113". | The sum of 12/17/113 shows, and the button stays at "Take back 33", **the wrong balloon**. |
| Sketch the three in pencil instead, and tap the sketched 113. | "Rub out 113". | "Rub out 33". |
| With those sketches, pick the 104, and tap the sketched 113. | The 113 becomes 104. | The 113 stays, and a fourth sketch is made, "between 12, 17 and 113". |

**Why those are right.** README.md says that Take back and Rub out apply to the one that you've
chosen, that sketching onto a sketch changes only its number, and that the pointer finds the right
gap. The finger was in no gap. README.md also says that a double tap zooms unless it drops a
balloon, but with the 41 held, a double tap on the 113 makes that misfit and doesn't zoom.

**How often.** I filled each first hand by hints, all but one balloon, and tapped the center of
every placed one. At 360 by 640, 38 taps went to a gap, in every net from Millpond on, and 14 of
High Noon's 20 did. At 390 by 844 it was 17, and 7 of High Noon's 20. Balloons up to 24 pixels wide
were affected. After one Zoom in, the 113 can be chosen. The tests' own `open_touch_screen` and
`tap_at` show the second row too.

### For the owner to decide

README.md names both of these, and neither is a bug.

- A wrong sketch can cross out a gap that the hand needs. In Crossroads, sketch 128 between the
  net, 21 and 29. All three gaps that it opens are called "too small for your hand", though two of
  them take the 77 and the 101 once the 44 is there. The crosses are right again when the sketch is.
- A net sketched full is slow. With 1,456 sketches, Pencil and Rub out each took about 2 seconds. A
  player is unlikely to get there.

### Tried, with nothing found

- 55 random games, about 2,900 moves in nets 2 to 12, against a separate model. They mixed drops,
  sketches, Inflate, Rub out, Take back, hints and reloads, and compared the balloons' places, the
  hand, verdicts, crosses, stars and whether a hint was right that a hand can't be finished.
- Taps on the dots late in three nets, and near their gaps' edges in High Noon. A chain of seven
  sketches, and a phone on its side.
- Double clicks and taps on Next net and in the three dialogs, where Take back, Hint or a gap comes
  to lie under the second one. Shortcuts with a dialog open, and with nothing focused.
- A second tab that takes a balloon back during a drag, or flies the net while Start over is asking.
- Storage that fills up and is then freed. A logbook that's cut short, names an unknown net, has a
  huge seed, or is spoiled several times. Each unreadable text was kept.
