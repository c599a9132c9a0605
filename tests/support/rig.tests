// The rig that the driver's tests share.
import /bitmap { Bitmap, Pin }
import /pingraph { Driver, Fault, PinLimit, Progress }
import /simulator { Simulator }
import /tablet { Direction, Tablet }

// A driver and the simulated tablet that it drives.
pub data Rig {
  driver: Driver,
  grid: Simulator,
  // The pulses of the last settle.
  pulses: List<(Direction, List<Pin>)> = [],
}

// A flat tablet of the drawing's size, with a new driver.
pub fn Rig.new(drawing: Str, pin_limit: PinLimit = 99) -> Rig {
  Rig.showing(Bitmap.parse(drawing), pin_limit)
}

pub fn Rig.showing(picture: Bitmap, pin_limit: PinLimit) -> Rig {
  grid = Simulator(picture.width, picture.height, pin_limit)
  Rig { driver: Driver(picture, pin_limit), grid }
}

// A flat tablet 4 wide and 2 high, with these pins jammed down.
pub fn small_tablet(jammed: [Pin] = []) -> Rig {
  var rig = Rig("##..\n...#\n", 4)
  for pin in jammed { rig.grid.set_jammed(pin, true) }
  rig
}

pub fn Rig.step(edit self) -> Progress {
  with Tablet = edit @grid { @driver.step() }
}

// Steps until there's nothing to send.
pub fn Rig.settle(edit self) -> Progress {
  @pulses = []
  for _ in 0..1000 {
    progress = @step()
    :pulsed(pulse) = progress else return progress
    @pulses.push((pulse.direction, pulse.pins()))
  }

  panic("the driver never stopped pulsing")
}

// The fault of a pin that's down, and is wanted up.
pub fn stuck_down(pin: Pin) -> Fault { Fault { pin, is_raised: false, is_misleading: true } }
