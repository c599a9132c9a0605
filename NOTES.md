# Notes

## Open questions
None.

## Rules that must always hold
"I" is the person who reads the tablet. README.md defines the other terms.

1. A pulse never moves a pin that was already correct.
2. A pulse never moves more pins at once than the limit allows.
3. When the driver says it's complete, every pin matches the picture or is listed as faulty.
4. A pin that I'm touching, or that my finger blocked, is never declared broken, even if I report
   it. This is about getting on the list, and rule 13 covers a pin that's already on it.
5. The pins nearest to my hand change first, except in the pulse after a repeat. So at least every
   second pulse includes a due pin that's nearest to my hand.
6. Once I lift my hand, the picture gets finished, whatever pins are stuck.
7. A pin that I didn't report is never listed without its three pulses. Those from before a step
   that said complete or waiting with that pin in place don't count.
8. While readings keep arriving, a pin that stays due gets a pulse in the end, whatever my hand, the
   other pins and the rest of the picture do.
9. When a step says complete, each pin that isn't listed is up exactly if it covers a raised dot, so
   no line in view vanishes at any scale.
10. A zoom leaves the dot that was my spot under the same pin.
11. Opening, zooming and panning never list or unlist a pin.
12. A report that was accepted is never lost. It stands until its pin is listed or I forget the
    faults.
13. A reading that shows a finger on a listed pin, then or since the reading before, never takes it
    off the list.
14. The suspect pins are just those that are listed, or whose reports still stand.
15. The unfinished pins are just those that aren't listed, and that the last reading showed the
    other way from the present picture.

## Other rules
- A pin under a finger gets one confirmed pulse, since a light touch may let it move. If it doesn't,
  it isn't retried when the pressure only eases.
- Every pin that a pulse selects is taken to move and to draw power, whether it's raised or lowered.
- Distance is measured to the nearest pin of my hand, so both hands count.
- A pin's three pulses only start over at the times that README.md gives. A report neither adds to
  them nor starts them over. Nor does moving, even off the list, so a pin that has had its three and
  then moves is listed with no retry if it slips before they've started over.
- Rule 4 wins over rule 6 when readings are lost, since a lost reading may have shown a finger. A
  stuck pin that I didn't report can't be listed if the tablet never gets four readings through in a
  row, or never confirms a pulse. Stuck pins that can't share a pulse take turns, so several may go
  unlisted even if only every fifth or sixth reading is lost. The sound pins are all drawn, and the
  caller is told of each loss, but the driver keeps pulsing and doesn't say "complete" until the
  link improves.
- The spot goes by the sheet's dots, even under a pin that's stuck or isn't drawn yet. On a tablet
  with no pins I have no spot.
- If a zoom's scale is out of range and I also have no spot, I'm told about the scale. With no spot,
  even a zoom to the present scale is refused.
- A pan's last pin may take the view past the sheet's edge. A view that already hangs over an edge
  goes no further that way, and isn't pulled back.
- Rows and columns pan separately, each by its own sizes, even if the sheet or the tablet is empty.
