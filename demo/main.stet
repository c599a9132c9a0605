// A lesson on a simulated tablet of 60 by 21 pins. A sine wave appears around the reader's finger,
// and is then replaced by a parabola. One pin is jammed.
import pingraph { Driver, Fault }
import pingraph/bitmap { Bitmap, Pin }
import pingraph/simulator { Simulator }
import pingraph/tablet { Tablet }

const width = 60
const height = 21
const pin_limit = 24
const origin = Pin { row: 10, column: 30 }

// Draws the axes and a curve, with 6 pins to a unit.
fn graph(f: fn(F64) -> F64) -> Bitmap {
  rows = List.filled_by(width + 1, column => {
    (F64(origin.row) - 6.0 * f(F64(column - origin.column) / 6.0)).round()
      .to_int_clamped(-1, height)
  })

  Bitmap.drawn_by(width, height, pin => {
    // A steep curve is filled in up to the next column's dot, so that a finger can follow it.
    (here, next) = (rows[pin.column], rows[pin.column + 1])
    is_on_curve = pin.row == here or min(here, next) < pin.row < max(here, next)
    is_on_curve or pin.row == origin.row or pin.column == origin.column
  })
}

fn print_grid(title: Str, grid: Simulator, faults: [Fault]) {
  Console.print("{title}, after {grid.pulse_count.with_noun("pulse", "pulses")}:")
  for row in 0..height {
    var line = ""
    for column in 0..width { line.push(symbol(Pin { row, column }, grid, faults)) }
    Console.print(line)
  }

  Console.print("")
}

fn symbol(pin: Pin, grid: Simulator, faults: [Fault]) -> u8 {
  if faults.any(fault => fault.pin == pin) { return 'X' }
  if grid.raised.has(pin) { '#' } else if grid.touching.has(pin) { 'o' } else { '.' }
}

// Steps until the driver has nothing to send, and prints what the reader would feel.
fn settle(edit driver: Driver, edit grid: Simulator) {
  loop {
    progress = with Tablet = edit grid { driver.step() }
    match progress {
      :pulsed(_) => continue
      :waiting(count) => {
        print_grid("Waiting for {count} pins under the finger", grid, driver.faults())
      }
      :complete(faults) => {
        print_grid("Complete", grid, faults)
        for fault in faults { Console.print(warning(fault)) }
      }
    }

    return
  }
}

fn warning(fault: Fault) -> Text {
  position = if fault.is_raised { "up" } else { "down" }
  advice = if fault.is_misleading { "Don't trust it" } else { "It happens to be right" }
  "The pin at row {fault.pin.row}, column {fault.pin.column} is stuck {position}. {advice}.\n"
}

fn main() {
  Console.print("# is a raised pin, o is the finger, and X is a pin that's reported as stuck.\n")
  var grid = Simulator(width, height, pin_limit)
  grid.set_jammed(Pin { row: 4, column: 39 }, true)
  grid.place_finger(Pin { row: 15, column: 21 }, 2, :firm)

  var driver = Driver(graph(x => x.sin()), pin_limit)
  for _ in 0..5 {
    _ = with Tablet = edit grid { driver.step() }
  }

  print_grid("Starting beside the finger", grid, driver.faults())
  settle(edit driver, edit grid)

  grid.lift_fingers()
  settle(edit driver, edit grid)

  driver.show(graph(x => x * x / 4.0 - 1.5))
  settle(edit driver, edit grid)
}
