# Reviews

## 2027-01-08, at 53470b3

One bug, on touch screens. Everything was tried on the built page in Chromium, with its touch
emulation for phones. No real phone or other browser was tried.

### Bug: a tap on the middle of a small balloon or sketch counts as a tap on a gap beside it

**Input.** On a touch screen of 360 by 640, open a fresh High Noon, and don't zoom. Place 24 between
the net, 12 and 17, then 113 between 12, 17 and 24, and then 33 between the net, 12 and 20. The 113
is 17 pixels wide. Each row starts from there, and taps its exact center.

| Steps | The right answer, which a mouse gets | What a finger gets |
|-|-|-|
| Pick the 41, and tap the 113. | Nothing is dropped. The 41 stays held, with no star lost. | "41 is too big for the gap between 12, 17 and 113. It needs a higher number." The misfit is saved, and **its star is lost**. |
| Tap the 113, with nothing held. | It's chosen, and the button reads "Take back 113". | The sum of 12/17/113 shows, and the button stays at "Take back 33", **the wrong balloon**. |
| Sketch the three in pencil instead, and tap the sketched 113. | "Rub out 113". | "Rub out 33". |
| With those sketches, pick the 104, and tap the sketched 113. | The 113 becomes 104. | The 113 stays, and a fourth sketch is made, "between 12, 17 and 113". |

**Why those are right.** README.md says that Take back and Rub out apply to the one that you've
chosen, that sketching onto a sketch changes only its number, and that the pointer finds the right
gap. The finger was in no gap. README.md also says that a double tap zooms unless it drops a
balloon, but with the 41 held, a double tap on the 113 makes that misfit and doesn't zoom.

**How often.** I filled each first hand by hints, all but one balloon, and tapped the center of
every placed one. At 360 by 640, 38 taps went to a gap, in every net from Millpond on, and 14 of
High Noon's 20 did. At 390 by 844 it was 17, and 7 of High Noon's 20. Balloons up to 24 pixels wide
were affected. After one Zoom in, the 113 can be chosen. The tests' own `open_touch_screen` and
`tap_at` show the second row too.

### For the owner to decide

README.md names both of these, and neither is a bug.

- A wrong sketch can cross out a gap that the hand needs. In Crossroads, sketch 128 between the
  net, 21 and 29. All three gaps that it opens are called "too small for your hand", though two of
  them take the 77 and the 101 once the 44 is there. The crosses are right again when the sketch is.
- A net sketched full is slow. With 1,456 sketches, Pencil and Rub out each took about 2 seconds. A
  player is unlikely to get there.

### Tried, with nothing found

- 55 random games, about 2,900 moves in nets 2 to 12, against a separate model. They mixed drops,
  sketches, Inflate, Rub out, Take back, hints and reloads, and compared the balloons' places, the
  hand, verdicts, crosses, stars and whether a hint was right that a hand can't be finished.
- Taps on the dots late in three nets, and near their gaps' edges in High Noon. A chain of seven
  sketches, and a phone on its side.
- Double clicks and taps on Next net and in the three dialogs, where Take back, Hint or a gap comes
  to lie under the second one. Shortcuts with a dialog open, and with nothing focused.
- A second tab that takes a balloon back during a drag, or flies the net while Start over is asking.
- Storage that fills up and is then freed. A logbook that's cut short, names an unknown net, has a
  huge seed, or is spoiled several times. Each unreadable text was kept.
