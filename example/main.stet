import pingraph { Driver }
import tasks
import pingraph/bitmap { Bitmap, Pin }
import pingraph/simulator { Simulator }
import pingraph/tablet { Tablet }

fn main() {
  picture = Bitmap.parse("#...#\n#..#.\n#.#..\n#####\n")  // Each # is a raised dot.
  var driver = Driver(picture, 4)                         // No pulse will move more than 4 pins.

  // This simulated tablet has the same limit, and one pin that's jammed down.
  var device = Simulator(picture.width, picture.height, 4)
  device.set_jammed(Pin { row: 1, column: 3 }, true)

  with Tablet = edit device {
    loop {
      match driver.step() {
        :pulsed(_) => {}
        :waiting(_) => if tasks.sleep(100ms) is not :woke { return }  // A finger is in the way.
        :complete(faults) => {
          for fault in faults {
            Console.print("Stuck: row {fault.pin.row}, column {fault.pin.column}")
          }

          break
        }
      }
    }
  }

  Console.print(device.raised.drawing().trim_end())
}
