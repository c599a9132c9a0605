// The rig that the driver's tests share.
import /bitmap { Bitmap, Pin }
import /pingraph { Driver, Fault, PinLimit, Progress }
import /simulator { Simulator }
import /tablet { Direction, Tablet }
import ./bench { Bench }

// A driver and the simulated tablet that it drives.
pub data Rig {
  driver: Driver,
  bench: Bench,
  // The pulses of the last settle.
  pulses: List<(Direction, List<Pin>)> = [],
}

// A flat tablet of the drawing's size, with a new driver.
pub fn Rig.new(drawing: Str, pin_limit: PinLimit = 99) -> Rig {
  Rig.showing(Bitmap.parse(drawing), pin_limit)
}

pub fn Rig.showing(picture: Bitmap, pin_limit: PinLimit) -> Rig {
  grid = Simulator(picture.width, picture.height, pin_limit)
  Rig { driver: Driver(picture, pin_limit), bench: Bench { grid } }
}

// A flat tablet 4 wide and 2 high, with these pins jammed down.
pub fn small_tablet(jammed: [Pin] = []) -> Rig {
  var rig = Rig("##..\n...#\n", 4)
  for pin in jammed { rig.jam(pin) }
  rig
}

pub fn Rig.step(edit self) -> Progress {
  with Tablet = edit @bench { @driver.step() }
}

// Steps, and returns what the pulse did.
pub fn Rig.pulsed(edit self) -> (Direction, List<Pin>) {
  :pulsed(pulse) = @step() else panic("the step sent no pulse")
  (pulse.direction, pulse.pins())
}

// Steps, and returns the columns that the pulse selected.
pub fn Rig.pulsed_columns(edit self) -> List<Int> {
  (_, pins) = @pulsed()
  pins.map(pin => pin.column)
}

// Takes a step whose pulse moves its pins, but whose answer is lost.
pub fn Rig.step_unconfirmed(edit self) {
  @bench.mishap = :unconfirmed_pulse
  expect @step() fails :no_answer
}

// Steps until there's nothing to send.
pub fn Rig.settle(edit self) -> Progress {
  @pulses = []
  for _ in 0..1000 {
    progress = @step()
    :pulsed(pulse) = progress else return progress
    @pulses.push((pulse.direction, pulse.pins()))
  }

  panic("the driver never stopped pulsing")
}

// Sticks a pin where it is now.
pub fn Rig.jam(edit self, pin: Pin) { @bench.grid.set_jammed(pin, true) }

pub fn Rig.free(edit self, pin: Pin) { @bench.grid.set_jammed(pin, false) }

// Jams a pin up or down, even if it was jammed the other way.
pub fn Rig.stick(edit self, pin: Pin, is_up: Bool) {
  @free(pin)
  @bench.grid.push(pin, is_up)
  @jam(pin)
}

// The pins as they really are.
pub fn Rig.drawing(self) -> Text { @bench.grid.raised.drawing() }

// The fault of a pin that's down, and is wanted up.
pub fn stuck_down(pin: Pin) -> Fault { Fault { pin, is_raised: false, is_misleading: true } }
