# Notes

## Open questions
- **Is a pin that's already listed as faulty taken off the list while it's touched?** We say no.
  "Touched pins are never declared broken" is read as a rule about when a pin gets on the list. The
  reader needs the warning most when her finger is on that pin.
- **Can the tablet remember a touch?** We ask it to report each pin that was touched at any moment
  since the last reading. Without that, no driver can tell a stuck pin from one that a finger
  blocked only during the pulse.
- **May a pulse select a pin that's already where the pulse would send it?** We say no, though it
  would save pulses. Every selected pin is taken to move and to draw power.
- **When is a pin "permanently stuck"?** When it's still wrong after three pulses with no finger on it.

## Rules that must always hold
1. A pulse never moves a pin that was already correct.
2. A pulse never moves more pins at once than the limit allows.
3. When the driver says it's complete, every pin matches the picture or is listed as faulty.
4. A pin that I'm touching, or that my finger blocked, is never declared broken.
5. The pins nearest to my hand change first.
6. Once I lift my hand, the picture gets finished, whatever pins are stuck.
