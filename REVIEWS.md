# Reviews
Each review describes the commit that it names. The owner has since answered all eleven questions.
Numbers 7 and 8 were fixed, 2 and 9 led to `unfinished_pins()` and `suspect_pins()`, and the other
gaps stay.

## 2027-01-07, at 17ec77f
**I found no bug.** I added the package to a separate program, and tried these:
- The README's three examples, and drawings that are empty or have CR LF, a byte order mark, a blank
  last line or other symbols.
- 20,000 random sessions of fingers, taps, jams, reports, sheets, zooms, the largest pans and lost
  readings, on tablets with sides of 0 to 129 pins. No pulse broke a rule, no report was lost, no
  sound pin was listed unless reported, and each final picture matched one worked out dot by dot.
- 9,000 drawings under a moving hand. None took more pulses than a row at a time would.
- Stuck pins on links that lose from every second to every tenth reading, with and without reports.
- Large inputs. A zoom and a pan of a 40,000 by 20,000 sheet took 11 ms together. A step slows down
  when a hand covers hundreds of rows: 2 ms with all of a 512 by 512 tablet touched, and 0.2 s with
  all of a single column of 20,000 pins. At 120 by 60 it averaged 13 microseconds at worst.

### For the owner to decide
README.md or NOTES.md allows each of these, but each could hurt a reader. Places are (row, column).
The *small tablet* is the ticket's: 4 by 2 and flat, with (0, 0), (0, 1) and (1, 3) wanted up.

1. **A reported pin gives no warning while a finger is on it.** This is the open question in
   NOTES.md, and the ticket says otherwise. On the small tablet, jam (0, 1), rest a finger on it and
   report it. The driver says `:waiting(1)` and `faults()` stays empty until the finger goes, so she
   reads a false gap. If she taps the pin during each pulse, it was still being pulsed after 10,000
   steps. If its touch sensor is stuck on, it's never listed. Do the same with (1, 1), which is
   wanted down, and the driver says `:complete` with no faults. Should a report override a finger?
2. **Stroking a stuck pin keeps it off the list.** On 120 by 60 graph paper, jam (30, 31) and sweep
   a light finger of radius 3 between columns 26 and 36 of that row, one column a step. After 2,000
   steps nothing was listed and no step had said `:complete`. Rule 4 asks for this, but `:waiting`
   gives only a count, so the caller isn't told which pin to warn her about. Should it name them?
3. **A sound pin that gets listed can stay out of use for good.** A book that held 648 pins down
   through three pulses got them all listed, and they stayed down once it was gone. Only
   `forget_faults()` raised them, and that drops the true reports too. A pin that's reported by
   mistake is the same, and a caller that saves `faults()` and reports it on the next run carries
   the mistake from day to day. Should a listed pin be retried now and then?
4. **On a bad link, stuck pins that weren't reported are pulsed without end and never listed.** With
   five jammed pins on that graph paper, losing every second, third, fourth or fifth reading left
   none listed after 5,000 steps. So did one jammed pin with no pulse confirmed. The sound pins were
   drawn, and reporting the five cured the lost readings' cases. Should the driver give up and warn?
5. **A pin isn't retried when the finger only eases.** On the small tablet, press (0, 1) firmly
   until the driver waits, and then rest on it lightly. It stays down, though a pulse would now
   raise it.
6. **A tablet that can't remember a touch gets a touched pin declared broken.** On the small tablet,
   a firm tap on (0, 1) during each pulse got that sound pin listed. SPEC.md's promise about touched
   pins needs that memory. Does the real tablet have it?

## 2027-01-07, a second review, at 92697f2
**I found no bug.** I looked where the review above didn't, again from a separate program:
- 3,000 sessions on a slow tablet of my own, with deadlines that cut readings and pulses short,
  pulses that moved only some of their pins, and restarts that reported the saved faults. No pulse
  was bad, no sound pin was listed, and each picture was finished.
- Changing one argument. 5,000 sessions got the same pulses when shifted across a word's edge. In
  5,000 sheets of one dot, and their transposes, the dot stayed under the finger through six zooms,
  and panning found it again. On graph paper, no limit up to 400 took more pulses than a lower one.
- Misuse. A caller can't forge a `Bitmap`, or edit a driver's picture or view. Copying a driver,
  giving it its own sheet or picture, and placing a finger off the tablet all work.
- Large inputs. A 32 MB drawing was written and parsed in 0.1 s, and two million reports took 20 ms.
  A 300 by 300 tablet with every pin jammed and a limit of 1 was all listed in 2.5 s.
- `stet release` of the package and of the README's first example, the demo, the README's table of
  pulses, and the project's tests with new seeds for two minutes.

### For the owner to decide
The tickets or README.md allow each of these, but each could hurt a reader. The six above still
stand. *Graph paper* is every fifth row and column of a 120 by 60 tablet, with a limit of 24.

7. **One blinking pin can keep the whole graph from appearing.** Start graph paper with a light
   finger of radius 2 on (31, 31), and flip that pin with `show` before each step, as a cursor
   might. After 5,000 steps, 2,533 of the 2,592 pins were still down. A cursor that followed a
   moving finger left 2,489 wrong. Flipping it before every second step let the graph finish in 214.
   Rule 8 only covers a picture that stays the same. Should it cover each pin that does?
8. **A stuck pin that gives under a finger loses its warning as she reads it.** On the small tablet,
   jam (1, 0) up and report it, so that it's listed as misleading. Let a firm finger push it down,
   and the step says `:complete` with no faults. When it springs back under her resting finger, she
   feels a false dot and `faults()` is still empty, until she lifts and it has had three pulses.
   Likewise a slipping pin that's reported while it's up comes off the list at its first slip, and
   wasn't listed again in 100 slips. NOTES.md says both that a listed pin stays listed while it's
   touched, and that it comes off when it's seen to move. Should a move under a finger count?
9. **Saving `faults()` for the next run can drop pins from her list.** No call gives the reports
   that are still standing. On the small tablet, jam and report (0, 1) and (1, 1). `faults()` has
   neither until a reading arrives, and with a finger on (1, 1) the step says `:complete` with just
   (0, 1). A tap from before the driver started also keeps a pin out of the first `:complete`. A
   caller that then saves that list in place of yesterday's loses the pin. Should there be a call
   that gives the listed and the reported pins together?
10. **A zoom can go somewhere other than where she was reading.** Open the 400 by 400 diagonal on
    120 by 60 pins, and trace it from pin (10, 10) to (50, 50) between two steps. With the finger
    still down, the spot is (350, 350). If she lifts it first, as to press a key, the spot is
    (70, 70), where the stroke began. Stepping often keeps that small, but it doesn't help with two
    hands. Add an axis in column 0, and put fingers of radius 2 on (50, 50) and (5, 0). The zoom
    goes to the resting finger on the axis. Should the caller be able to say which pin to zoom at?
11. **Zooming out to the overview's scale doesn't bring back the overview.** On that diagonal, zoom
    to 1, put a finger on (55, 55) and zoom to 7. The corner is (-330, -330), and 13 pins are up
    where the overview has 58. The scale that's spoken is the overview's, so she may take that for
    the whole graph. Should that zoom go to the overview, or say that part of the sheet is hidden?
