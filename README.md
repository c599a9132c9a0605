# pingraph
A driver for a slow tactile display, written in Stet. Give it a dot picture, and it moves the
tablet's pins until they match. It groups changes into shared pulses within a power budget, starts
beside the reader's hand, retries pins that a finger held down, and reports the ones that are stuck.

To watch it draw two graphs around a finger and a jammed pin:

    stet build demo/main.stet -o tmp/demo && tmp/demo

## Using it
Add this folder to your program with `stet add PATH/TO/pingraph local/pingraph`.

```stet
import tasks
import local/pingraph { Driver }
import local/pingraph/bitmap { Bitmap, Pin }
import local/pingraph/simulator { Simulator }
import local/pingraph/tablet { Tablet }

fn main() {
  picture = Bitmap.parse("#...#\n#..#.\n#.#..\n#####\n")
  var driver = Driver(picture, 4)  // No pulse will move more than 4 pins.
  var grid = Simulator(5, 4, 4)
  grid.set_jammed(Pin { row: 1, column: 3 }, true)

  with Tablet = edit grid {
    loop {
      match driver.step() {
        :pulsed(_) => {}
        :waiting(_) => if tasks.sleep(100ms) is not :woke { return }  // A finger is in the way.
        :complete(faults) => {
          for fault in faults {
            Console.print("Stuck: row {fault.pin.row}, column {fault.pin.column}")
          }

          break
        }
      }
    }
  }

  Console.print(grid.raised.drawing())
}
```

| Call | What it does |
|-|-|
| `Driver(picture, pin_limit)` | Makes a driver for a tablet of the picture's size, which can be any size. |
| `step()` | Reads the sensors and sends at most one pulse. If the tablet doesn't answer it fails, and you can step again. |
| `show(picture)` | Changes the picture, even halfway through the last one. Only the pins that differ move. |
| `faults()` | Lists the stuck pins. One `is_misleading` if this picture needs it the other way. |
| `forget_faults()` | Tries the stuck pins again, as after a cleaning. |
| `Bitmap.parse`, `Bitmap.drawn_by` | Make a picture from a drawing, or from a test of each pin. |

Keep stepping now and then after `:complete`, and pins that get pushed down are raised again.

For real hardware, provide the two operations of the `Tablet` port in tablet.stet. `pulse` gets a
direction and two bitmasks, and moves the pins where the selected rows and columns cross. `read`
says which pins are up, which are touched now, and which were touched at any moment since the last
reading. `Bitmap.set_row` loads those from registers. If your tablet can't remember a touch, a
finger that comes and goes during three pulses running can get a sound pin listed as stuck.

## What's proved
These hold for every picture, size and limit, whatever the sensors say. "Correct" and "touched" mean
as shown by the reading that the same step has just taken.
- A pulse never selects a pin that was already correct, or is off the grid, and it sends each pin
  the way that the picture wants. There's at most one pulse for each reading.
- A pulse never selects more pins than the limit.
- When the driver reports completion, every pin matches the picture or is listed as faulty, and
  each listed pin is marked as misleading exactly when it's wrong.
- A pin only becomes faulty on a reading that shows it wrong, with no finger on it then or since the
  reading before. `faults()` lists just the faulty pins, and a new picture adds none.

## What's only tested
Random sessions of fingers, jams and changing pictures are checked against a plain pin-by-pin
version, on a simulator that refuses bad pulses. They and the other tests cover these:
- The driver gets there. With the hand lifted, it completes in at most three pulses for each pin.
- Each pulse includes the pin that's nearest to the hand, of those that are ready to move.
- A blocked pin is retried once the finger leaves, and a stuck one gets three pulses first.
- A picture takes no more pulses than sending it a row at a time would, if no pin resists.
- Building a `Bitmap` and looking up its pins, which the proofs take as given.

Indexes and sums that aren't proved safe are checked at run time.

## Speed
Pulses are the slow part. With a limit of 24 pins, bench/main.stet gave these on a 120 by 60 tablet.
A step took 4 to 13 microseconds, including the simulator's work.

| Picture | Pins | Pulses | Pins / 24 |
|-|-:|-:|-:|
| A line on graph paper | 2,480 | 108 | 104 |
| A bar chart | 2,400 | 112 | 100 |
| Random dots | 3,587 | 180 | 150 |

A thin curve shares far less, and takes about one pulse for each row and direction that it needs.
