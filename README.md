# pingraph
This Stet package draws pictures on a tactile display, which is a tablet of thousands of pins that
move up and down. It's for programs that serve someone who reads by touch, such as a mathematics
teacher with low vision who needs to feel a graph. This page calls that person the *reader*.

Such a tablet is slow, and has only enough power to move a few pins at once. Fingers get in the way,
and pins stick. You give the driver a picture, and it moves the pins until they match. It starts
beside the reader's fingers, comes back to any pin that a finger held down, and tells you which pins
seem to be stuck, so that nobody misreads them. It can also zoom and pan over a graph that's bigger
than the tablet.

## Drawing a picture
Make a `Driver` with your picture, and call `step()` until it says that the picture is complete.
Each step takes a *reading* of the tablet's sensors, and then sends at most one *pulse*. A pulse
selects some rows and some columns, and either raises or lowers all the pins where they cross.

This program, which is example/main.stet, draws a small graph on a simulated tablet:

```stet
import pingraph { Driver }
import tasks
import pingraph/bitmap { Bitmap, Pin }
import pingraph/simulator { Simulator }
import pingraph/tablet { Tablet }

fn main() {
  picture = Bitmap.parse("#...#\n#..#.\n#.#..\n#####\n")  // Each # is a raised dot.
  var driver = Driver(picture, 4)                         // No pulse will move more than 4 pins.

  // This simulated tablet has the same limit, and one pin that's jammed down.
  var device = Simulator(picture.width, picture.height, 4)
  device.set_jammed(Pin { row: 1, column: 3 }, true)

  with Tablet = edit device {
    loop {
      match driver.step() {
        :pulsed(_) => {}
        :waiting(_) => if tasks.sleep(100ms) is not :woke { return }  // A finger is in the way.
        :complete(faults) => {
          for fault in faults {
            Console.print("Stuck: row {fault.pin.row}, column {fault.pin.column}")
          }

          break
        }
      }
    }
  }

  Console.print(device.raised.drawing().trim_end())
}
```

Run it from this folder:

    stet run example/main.stet

It prints the pin that it couldn't raise, and then the tablet, with a # for each pin that's up:

```text
Stuck: row 1, column 3
#...#
#....
#.#..
#####
```

To watch two larger graphs being drawn around a finger, run `stet run demo/main.stet`.

To use the package in your own program, run `stet add PATH/TO/pingraph local/pingraph` there, and
write `local/pingraph` in place of `pingraph` in the imports.

### What a step says
The driver keeps a list of the pins that it takes to be stuck. A pin on that list is *listed*, and
its entry is a *fault*. A pin is *wrong* if the last reading showed it the other way from the
picture, and otherwise it's *in place*.

| Answer | What it means | What to do |
|-|-|-|
| `:pulsed(pulse)` | The step sent this pulse. | Step again at once. |
| `:waiting(count)` | This many pins still have to move, and fingers are in the way of them all. | Step again after a pause. |
| `:complete(faults)` | Every pin is in place or is listed. | Warn the reader of the faults. Keep stepping now and then, so that pins that get knocked down are raised again. |

If the tablet doesn't answer, the step fails, and you can step again.

### The main calls
| Call | What it does |
|-|-|
| `Bitmap.parse`, `Bitmap.drawn_by` | Make a picture from a drawing, or from a test of each pin. |
| `Driver(picture, pin_limit)` | Makes a driver for a tablet of the picture's size, which can be any size. No pulse selects more than `pin_limit` pins. |
| `step()` | Reads the sensors and sends at most one pulse. |
| `show(picture)` | Changes the picture, even halfway through the last one. It has to be the tablet's size. Only the pins that differ move. |
| `faults()` | Gives a fault for each listed pin. Its `is_raised` says where the pin is, and `is_misleading` says that the picture needs it the other way. |
| `unfinished_pins()` | Gives each pin that's wrong and isn't listed. |

## Using real hardware
In place of the simulator, provide the two operations of the `Tablet` port in tablet.stet.
- `pulse` gets a direction and two bitmasks, and moves the pins where the selected rows and columns
  cross. The pulse is *confirmed* if it answers `:sent`.
- `read` says which pins are up, which are touched now, and which were touched at any moment since
  the last reading. `Bitmap.set_row` loads those from registers. A reading that doesn't arrive is
  *lost*, and one of the wrong size has the same effect.

**The tablet has to remember touches.** If it can't, a finger that comes and goes during three
pulses running can get a sound pin listed as stuck. The same goes if other code calls `read`, since
the driver never sees the touches that were reported there.

## Which pins move first
*The hand* is the pins where a step last felt a touch, even if the reader has lifted it since.
Before any touch, it's the top left pin. A pin is *blocked* if it had a confirmed pulse toward its
place, and every reading since has shown it wrong and under a finger. A pin is *due* if it's wrong,
and is neither listed nor blocked. Only due pins get pulses.

Pulses start at the hand, but they go in *rounds*, so that the pins there can't hold up the rest.
- A pin has *had its turn* once a pulse of this round has selected it, confirmed or not. It keeps
  its turn until the round ends, even if a new picture wants it the other way. So a blinking pin
  can't stop the graph.
- A pulse starts from the due pin that's nearest to the hand. If that pin had had its turn, the
  pulse is a *repeat*, and the next one starts from the nearest due pin that hasn't.
- A pulse fills its spare budget with any due pins that can share it, however far from the hand, and
  whether or not they've had their turn.
- A new round begins when a reading leaves no due pin that hasn't had its turn, and only then.

## Stuck pins
A reading shows a pin *untouched* if no finger is on it, or has been since the reading before. The
driver lists a pin that has had three confirmed pulses, when a reading shows it wrong and untouched.
You can also *report* a pin that you already know is stuck.

| Call | What it does |
|-|-|
| `report_stuck(pins)` | Reports pins that you know are stuck, so that they're listed with no pulses first. |
| `suspect_pins()` | Gives each pin that's listed, or whose report still stands. These are the ones to save. |
| `forget_faults()` | Empties the list, drops any reports, and gives every pin a fresh three pulses. Call it after a cleaning. |

A pin's count of pulses starts over at these times:
- A reading shows a finger on the pin, or is lost.
- A step says `:complete` or `:waiting` with the pin in place.
- A new picture wants the pin the other way.
- You forget the faults. So if you do that before every step, no stuck pin is ever found.

Until then, pulses that worked count too, so a pin that keeps slipping during a drawing is listed as
stuck. That leaves two limits:
- A pin that only slips after the picture is finished is raised each time, and is only listed if you
  report it.
- Anything that the tablet can't feel, such as a book, gets a pin listed if it holds it down through
  three pulses. The pin is then left down until it comes off the list.

Unless you call `forget_faults()`, a pin only comes off the list on a reading that shows it
untouched, and the other way from the last reading that did. So one that gives under a finger and
springs back keeps its warning. While it's listed it gets no pulses, and its `is_raised` and
`is_misleading` go by the latest reading, touched or not.

A wrong pin that a finger keeps coming back to may never be listed, so use `unfinished_pins()` to
tell the reader which dots and gaps are false. Before any reading, every pin counts as down. A pulse
or a lost reading doesn't change the answer, and a new picture changes it at once. You can ask for
the unfinished or the suspect pins at any time. Each comes once, in *reading order*, which is row by
row from the top left. Asking doesn't use the tablet or change anything.

### Reporting stuck pins
A new driver knows of no faults. **Save `suspect_pins()` between runs,** and report them at any
time, even before the first step. Don't save `faults()`, which leaves out a reported pin until a
reading has shown it untouched.

```stet
driver.report_stuck([Pin { row: 1, column: 3 }]) catch refusal { Console.print("{refusal}") }
```

- If any pin is off the tablet, the report fails with `OffTablet`, which holds the first such pin,
  and nothing changes. Naming no pins, or a pin twice, is fine. Naming a listed pin does nothing.
- A report lists nothing by itself. The next step that gets its reading lists the pins before it
  chooses a pulse, each as up or down as that reading shows it, even if the picture wants it there.
- **A touched pin isn't listed, even if you reported it.** Its report stands until a reading shows
  no finger on it, then or since the reading before. Until then it's driven like any other pin. So
  keep stepping after `:complete`, and use `suspect_pins()` to warn of it meanwhile.
- A lost reading or a new picture leaves a report standing. `forget_faults()` drops it.
- A report is taken on trust. A sound pin that you report is listed too, even if it has moved since.
- Once a pin is listed, its report is used up, and it's a fault like any other.

## Zooming and panning
A *sheet* is a dot picture of any size, and the tablet shows a *view* of it. The pins cover
adjoining squares of *scale* by scale dots, and the top left pin's square starts at the view's
*corner*. The view may hang over the sheet's edges, where everything is flat.

A pin is wanted up if it covers any raised dot, so no line vanishes. But **close lines merge when
zoomed out:** two that pass under the same pin, or under pins that are side by side, feel like one.
Zoom in to tell them apart.

These lines, which would go inside a program like the one above, open a sheet and move around it:

```stet
var driver = Driver(Bitmap(120, 60), 24)  // A blank picture gives the tablet's size.
driver.open(Bitmap.drawn_by(400, 400, dot => dot.row == dot.column))

// Keep stepping, so that the driver draws each view and feels where the hand is.
driver.zoom(4) catch refusal { Console.print("Can't zoom: {refusal}") }
moved = driver.pan(30, 0)
Console.print("Moved {moved.rows} pins down, at scale {driver.view.scale}")
```

| Call | What it does |
|-|-|
| `open(sheet)` | Shows a sheet. One of the same size as the last keeps the view, and any other opens at its overview. A picture that you give to `Driver` or `show` becomes the sheet too. |
| `show_overview()` | Goes back to the *overview*: corner (0, 0), and the smallest scale at which the whole sheet fits. That's 1 if the sheet or the tablet has no rows or no columns. |
| `spot()` | Gives the *spot*, which is the first raised dot under the hand, in the sheet's reading order, or else the first dot of the sheet that's under it. It's none if the hand covers none of the sheet. |
| `zoom(scale)` | Changes to any scale from 1 to the overview's, and makes the spot the top left dot of the pin that covered it. A zoom to the present scale changes nothing. It fails with `:bad_scale` or `:no_spot`, and then changes nothing. |
| `pan(rows, columns)` | Moves the view by that many pins, and returns how many it really moved. Positive numbers bring in more from below and from the right. It goes no further once the view reaches the sheet's edge. |
| `view.scale`, `view.corner`, `overview_scale()` | Say where you are. `sheet` is the sheet, and `picture` is the pins that the view wants up. |

A new view or sheet is a new picture under all the rules on this page, even halfway through a
drawing. Faults belong to the tablet's pins, and `is_misleading` and the unfinished pins follow the
view at once. Pins keep their turns, so after a pan during a drawing, those at the hand may get only
every second pulse.

Zooming has two limits:
- A zoom may go to the reader's other hand, since the spot is the first raised dot under either. It
  may also go to the start of a stroke that the reader lifted from between two steps, since the
  whole stroke then counts as the hand.
- Zooming out to the overview's scale may leave part of the sheet out of view, since the spot stays
  under its pin. Use `show_overview()` to get all of it back.

## What's proved
Stet's prover has checked the statements below for every picture, sheet, size and limit, apart from
the gaps under "Where the proofs stop". They're written in the code as *claims*. The top of
proved.stet says where to find the claims for each rule in NOTES.md.

### Drawing
- **Pulses are safe.** A pulse never selects more pins than the limit, or a pin that's correct,
  listed or off the grid. It sends each pin the way that the picture wants. Only `step` uses the
  tablet.
- **A step tells the truth.** It takes one reading and sends at most one pulse. `:pulsed` holds the
  pulse that the tablet confirmed, and a step that waits or completes sent none. A step fails just
  when its reading is lost or is the wrong size, or its pulse isn't confirmed.
- **It only waits for a finger.** When a step says `:waiting`, some pin still has to move. Each such
  pin was pulsed, and every reading since has shown it wrong and under a finger.
- **Complete means complete.** When a step says `:complete`, every pin matches the picture or is in
  its list. That list has just the listed pins, each marked as misleading exactly if it's wrong.
- **The unfinished pins are just those that aren't listed, and are wrong** for the present picture,
  each once and in reading order. They go by the last reading that arrived and was the right size,
  and before any, every pin counts as down.
- **At least every second pulse includes a due pin that's nearest to the hand.** Only the pulse
  after a repeat may leave it out, and that one includes the nearest due pin that hasn't had its
  turn. A pulse's other pins may be anywhere. Turns and rounds follow the rules above.
- **No pin is held up for ever.** A pin that stays due, and is wanted the same way, is passed over
  on at most 4 x width x height readings before it's sent a pulse. That's so whatever the hand, the
  other pins and the rest of the picture do, and whichever readings or confirmations are lost.
- **The picture gets finished once the hand is lifted.** If you make no call but `step`, every
  reading arrives and shows no finger, and every pulse is confirmed, then a step says `:complete`
  within 3 x width x height pulses, however pins stick or slip.
- **A step doesn't panic,** unless the tablet does, or a distance overflows on a tablet with a side
  of over two billion pins.

### Stuck pins
- **A touched pin is never newly listed,** even if you reported it. A pin is only listed on a
  reading that shows it untouched.
- **A pin that you didn't report is never listed without three confirmed pulses,** and a reading
  that then shows it wrong. The count starts over when a reading shows a finger on the pin or is
  lost, when a step completes or waits with the pin in place, when a new picture wants it the other
  way, and when you forget the faults.
- **No finger takes a warning away.** A listed pin stays listed, and gets no pulse, until you forget
  the faults, or a reading shows it untouched and the other way from the last reading that did. A
  new picture, sheet, zoom or pan neither lists nor unlists a pin.
- **`forget_faults()` is a fresh start.** After it, no pin is listed until it has had three new
  confirmed pulses or a new report.
- **A report is never lost.** It stands until its pin is listed or you forget the faults. The first
  reading that shows the pin untouched lists it as up or down, and uses up the report. A report
  lists nothing by itself, and does nothing to a pin that's already listed or that it doesn't name.
- **The suspects are just the pins that are listed or have a report standing,** each once and in
  reading order.
- **A report is refused just when a pin is off the tablet.** The refusal names the first such pin,
  and changes nothing.

### Sheets and bitmaps
- **No line in view vanishes, except under a listed pin.** When a step says `:complete`, each other
  pin is up exactly if it covers a raised dot.
- **A zoom keeps your place.** The spot is the dot that `spot()` describes above. A zoom leaves it
  under the same pin, as that pin's top left dot if the scale changed. A zoom is refused just when
  its scale is out of range or there's no spot. A refused zoom changes nothing, and nor does a zoom
  to the present scale.
- **A pan goes as far as you ask, or until it reaches the edge,** and says how far that was. Some of
  the sheet is always in view, unless the sheet or the tablet is empty.
- **The overview has the smallest scale that fits.** `open` goes to it if the sheet's size changes,
  and otherwise keeps the view.
- **A `Bitmap` has no bits past its last column,** and `set`, `set_row` and `clear` change just the
  pins that they should.

### Where the proofs stop
- **They go by the readings.** "Correct", "wrong" and "touched" mean what the step's own reading
  shows. Nothing is proved about sensors that lie, or a pin that moves between a reading and its
  pulse. A finger that no reading shows can get a sound pin listed.
- **A listed pin may be sound.** A book may have held it down, or it may have slipped after each of
  three pulses that worked. A report is taken on trust.
- **A stuck pin may not be listed.** One that's stuck where the picture wants it is only listed if
  you report it. A reported pin isn't listed while a finger stays on it, so it can still be pulsed,
  or be missing from the list in `:complete`. One that gives under a finger, and hasn't sprung back
  by the first reading that shows it untouched, comes off the list.
- **The driver may never say `:complete`, or list a stuck pin,** while fingers keep coming back, the
  tablet keeps losing readings or confirmations, or you keep changing the picture or forgetting the
  faults (see NOTES.md).
- **Only `step` is proved not to panic.** In other calls, an index or a sum that isn't proved safe
  is checked at run time. So are the pins and rows that you give to a `Bitmap`.
- **A step has no time limit.** Its own searches are proved to end, but it waits for the tablet for
  as long as that takes.
- **Three helpers are only tested:** `Bitmap.has`, `is_on_grid` and `is_same_size`. The claims use
  them to look at pins and sizes, as the code does.

## What's only tested
The tests play random sessions of fingers, jams, new pictures, sheets, zooms, pans, reports,
forgotten faults, lost readings, and lost or unconfirmed pulses. They compare the driver with a
plain pin-by-pin version, on a simulator that refuses bad pulses. The following have tests, but no
proof:
- How pins are grouped. A picture takes no more pulses than sending it a row at a time would, if no
  pin resists. Spare budget goes to any due pins, whether or not they've had their turn.
- The exact count in `:waiting`, which failure a step reports, that faults are listed once each in
  reading order, and which of two equally near pins goes first, and so decides if it's a repeat.
- Which reason a refused zoom gives, and how long a zoom or a pan takes.
- `Bitmap.parse`, `drawn_by` and `drawing`, `Pulse.pins`, and the simulator.

## Speed
Pulses are the slow part. With a limit of 24 pins, bench/main.stet gave these on a 120 by 60 tablet.
A step took 4 to 13 microseconds, including the simulator's work.

| Picture | Pins | Pulses | Pins / 24 |
|-|-:|-:|-:|
| A line on graph paper | 2,480 | 108 | 104 |
| A bar chart | 2,400 | 112 | 100 |
| Random dots | 3,587 | 180 | 150 |

A thin curve shares far less, and takes about one pulse for each row and direction that it needs.

A step never looks at the sheet, and took as long with one of 12,000 by 6,000 dots as with one of
the tablet's size. The slowest zoom or pan of a 4,000 by 2,000 sheet took under a millisecond.
test/large_sheet.stet measures that, and fails at a tenth of a second.

## Working on the package
These commands check the proofs and run all the tests:

    stet prove --thorough
    stet test --thorough --scripts

Start with pingraph.stet, which has the driver. NOTES.md has the rules that a change has to keep,
and a few fine points that this page leaves out. The driver's tests are in tests/, with a file for
each subject. tests/support/ has their rig, the plain version and the checks for harm.
