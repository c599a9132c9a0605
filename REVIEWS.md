# Reviews

## 2027-01-07, at 17ec77f
**I found no bug.** I added the package to a separate program, and tried these:
- The README's three examples, and drawings that are empty or have CR LF, a byte order mark, a blank
  last line or other symbols.
- 20,000 random sessions of fingers, taps, jams, reports, sheets, zooms, the largest pans and lost
  readings, on tablets with sides of 0 to 129 pins. No pulse broke a rule, no report was lost, no
  sound pin was listed unless reported, and each final picture matched one worked out dot by dot.
- 9,000 drawings under a moving hand. None took more pulses than a row at a time would.
- Stuck pins on links that lose from every second to every tenth reading, with and without reports.
- Large inputs. A zoom and a pan of a 40,000 by 20,000 sheet took 11 ms together. A step slows down
  when a hand covers hundreds of rows: 2 ms with all of a 512 by 512 tablet touched, and 0.2 s with
  all of a single column of 20,000 pins. At 120 by 60 it averaged 13 microseconds at worst.

### For the owner to decide
README.md or NOTES.md allows each of these, but each could hurt a reader. Places are (row, column).
The *small tablet* is the ticket's: 4 by 2 and flat, with (0, 0), (0, 1) and (1, 3) wanted up.

1. **A reported pin gives no warning while a finger is on it.** This is the open question in
   NOTES.md, and the ticket says otherwise. On the small tablet, jam (0, 1), rest a finger on it and
   report it. The driver says `:waiting(1)` and `faults()` stays empty until the finger goes, so she
   reads a false gap. If she taps the pin during each pulse, it was still being pulsed after 10,000
   steps. If its touch sensor is stuck on, it's never listed. Do the same with (1, 1), which is
   wanted down, and the driver says `:complete` with no faults. Should a report override a finger?
2. **Stroking a stuck pin keeps it off the list.** On 120 by 60 graph paper, jam (30, 31) and sweep
   a light finger of radius 3 between columns 26 and 36 of that row, one column a step. After 2,000
   steps nothing was listed and no step had said `:complete`. Rule 4 asks for this, but `:waiting`
   gives only a count, so the caller isn't told which pin to warn her about. Should it name them?
3. **A sound pin that gets listed can stay out of use for good.** A book that held 648 pins down
   through three pulses got them all listed, and they stayed down once it was gone. Only
   `forget_faults()` raised them, and that drops the true reports too. A pin that's reported by
   mistake is the same, and a caller that saves `faults()` and reports it on the next run carries
   the mistake from day to day. Should a listed pin be retried now and then?
4. **On a bad link, stuck pins that weren't reported are pulsed without end and never listed.** With
   five jammed pins on that graph paper, losing every second, third, fourth or fifth reading left
   none listed after 5,000 steps. So did one jammed pin with no pulse confirmed. The sound pins were
   drawn, and reporting the five cured the lost readings' cases. Should the driver give up and warn?
5. **A pin isn't retried when the finger only eases.** On the small tablet, press (0, 1) firmly
   until the driver waits, and then rest on it lightly. It stays down, though a pulse would now
   raise it.
6. **A tablet that can't remember a touch gets a touched pin declared broken.** On the small tablet,
   a firm tap on (0, 1) during each pulse got that sound pin listed. SPEC.md's promise about touched
   pins needs that memory. Does the real tablet have it?
