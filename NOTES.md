# Notes

## Open questions
None.

## Rules that must always hold
1. A pulse never moves a pin that was already correct.
2. A pulse never moves more pins at once than the limit allows.
3. When the driver says it's complete, every pin matches the picture or is listed as faulty.
4. A pin that I'm touching, or that my finger blocked, is never declared broken, even if I report
   it.
5. The pins nearest to my hand change first, except in the pulse after a repeat. So at least every
   second pulse includes a due pin that's nearest to my hand.
6. Once I lift my hand, the picture gets finished, whatever pins are stuck.
7. A pin is never newly listed for pulses from before a step that said complete or waiting with that
   pin in place.
8. While readings keep arriving, a pin that stays due gets a pulse in the end, whatever my hand, the
   other pins and the rest of the picture do.
9. When a step says complete, each pin that isn't listed is up exactly if it covers a raised dot, so
   no line in view vanishes at any scale.
10. A zoom leaves the dot that was my spot under the same pin.
11. Opening, zooming and panning never list or unlist a pin, and rules 1 to 8 hold through them.
12. A report that was accepted is never lost. It stands until its pin is listed or I forget the
    faults.
13. A pin that I didn't report is never listed without its three pulses.
14. A reading that shows a finger on a listed pin, then or since the reading before, never takes it
    off the list.
15. The suspect pins are just those that are listed, or whose reports still stand.
16. The unfinished pins are just those that aren't listed, and that the last reading showed the
    other way from the present picture.

README.md says what *due*, a *round*, a *repeat* and my *spot* are, and has the rules for sheets,
zooming, panning and reports.

## Other rules
- A pin under a finger is pulsed once, since a light touch may let it move. If it doesn't, it isn't
  retried until the finger is off it, even if the pressure eases. The driver says "waiting", not
  "complete", until then, and its count is of the unfinished pins.
- Rule 4 is about when a pin gets on the list, so it doesn't clash with rule 14.
- The tablet has to report each pin that was touched at any moment since the last reading. Without
  that, no driver can tell a stuck pin from one that a finger blocked only during the pulse.
- A pulse selects no pin that's in place, though that would save pulses. Every selected pin is taken
  to move and to draw power.
- A pin is stuck when it's wrong after three pulses with no finger on it, or when I report it.
- Rule 4 wins over rule 6 when readings are lost, since a lost reading may have shown a finger. A
  tablet that never gets four readings through in a row, or never confirms a pulse, can't have a
  stuck pin listed unless I report it. The other pins are still drawn, and the caller is told of
  each loss.
- Several stuck pins may go unlisted on a link that loses every fifth or sixth reading. Those that
  can't share a pulse take turns, so none may get its three between two losses. The sound pins are
  all drawn, but the driver keeps pulsing and doesn't say "complete" until the link improves.
- Raising and lowering take separate pulses, and the same limit applies to both.
- Distance is measured to the nearest touched pin, so both hands count. With no hand on the tablet
  it's measured from the last touch, and before any touch from the top left.
- A pulse fills its spare budget with any due pins that can share it, however far from the hand,
  and whether or not they've had their turn.
- A pin's three pulses start over when it's touched, and when the picture wants it the other way.
  A lost reading or forgetting the faults does that for every pin, so a caller that forgets them at
  each step never has a stuck pin listed. A pulse that the tablet didn't confirm isn't counted.
- A pin that has had its three pulses and then moves, even off the list, is listed with no retry if
  it slips before its pulses have started over. A report neither adds to those pulses nor starts
  them over.
- A stuck pin stays listed from picture to picture, and a fresh three pulses don't take it off the
  list. Faults aren't saved from one run to the next.
- A pin that's stuck where the picture wants it is only listed if I report it, since correct pins
  are never moved.
- A report is taken on trust. A sound pin that I report is listed too, even if it has moved since.
- The spot is found under the pins that distance is measured from, so it's where the last step felt
  my hand. It goes by the sheet's dots, even under a pin that's stuck or isn't drawn yet. On a
  tablet with no pins I have no spot.
- If a zoom's scale is out of range and I also have no spot, I'm told about the scale. With no spot,
  even a zoom to the present scale is refused.
- A pan's last pin may take the view past the sheet's edge. A view that already hangs over an edge
  goes no further that way, and isn't pulled back.
- Rows and columns pan separately, each by its own sizes, even if the sheet or the tablet is empty.
