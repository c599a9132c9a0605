// A simulated tablet whose calls can go wrong, and that keeps what happened in the last step.
import /bitmap { Bitmap, Pin }
import /pingraph { Problem }
import /simulator { Simulator }
import /tablet { Pulse, Reading, Tablet }

// A lost or garbled reading still uses up the tablet's memory of touches. A lost pulse moves
// nothing, and an unconfirmed one moves its pins.
pub table Mishap    | problem: Problem {
  no_scan           | :tablet_down
  lost_reading      | :no_answer
  garbled_reading   | :wrong_reading_size
  lost_pulse        | :tablet_down
  unconfirmed_pulse | :no_answer
}

// A firm finger that comes down during a pulse. Every finger is gone before the next reading.
pub data Tap { center: Pin, radius: Size = 0 }

// What the tablet saw of one step.
pub data StepLog {
  // The reading, if it got through intact.
  reading: Reading? = none,
  sent: Pulse? = none,
  // The pins that had a finger on them during the pulse, if it reached the pins.
  touching_in_pulse: Bitmap? = none,
  mishap: Mishap? = none,
}

pub data Bench {
  grid: Simulator,
  // Each of these waits for the next call that it applies to, and happens once.
  tap: Tap? = none,
  mishap: Mishap? = none,
  log: StepLog = StepLog {},
}

pub Bench is Tablet {
  fn read(edit self) -> Tablet.read {
    @log = StepLog {}
    if @suffers(:no_scan) { return :down }
    reading = @grid.scan()
    if @suffers(:lost_reading) { return :malformed }
    if @suffers(:garbled_reading) { return :sensed(Reading { ..reading, touched: Bitmap(0, 0) }) }
    @log.reading = reading
    :sensed(reading)
  }

  fn pulse(edit self, pulse: Pulse) -> Tablet.pulse {
    @log.sent = pulse
    if @suffers(:lost_pulse) { return :down }
    if @tap is some(tap) { @grid.place_finger(tap.center, tap.radius, :firm) }
    @grid.apply(pulse) catch broken { panic("a pulse broke the hardware's rules: {broken.name}") }
    @log.touching_in_pulse = @grid.touching
    if @tap.take() is not none { @grid.lift_fingers() }
    if @suffers(:unconfirmed_pulse) { :malformed } else { :sent }
  }
}

fn Bench.suffers(edit self, mishap: Mishap) -> Bool {
  if @mishap != mishap { return false }
  @log.mishap = @mishap.take()
  true
}
