// Plays random reading sessions through the public interface, and checks the rules after each step.
import random
import ../bitmap { Bitmap, Pin }
import ../pingraph { Driver, Fault, Progress }
import ../simulator { Simulator }
import ../tablet { Pulse, Reading, Tablet }

// The plain version of what the driver remembers, for one pin and with a counter.
type PlainPin {
  pin: Pin,
  is_wanted: Bool = false,
  is_raised: Bool = false,
  pulses: Int = 0,
  is_blocked: Bool = false,
  is_faulty: Bool = false,
}

fn PlainPin.is_unfinished(self) -> Bool { @is_raised != @is_wanted and not @is_faulty }

fn PlainPin.observe(edit self, reading: Reading) {
  if reading.raised.has(@pin) != @is_raised { @is_faulty = false }
  @is_raised = reading.raised.has(@pin)
  if reading.touched.has(@pin) { @pulses = 0 }
  if @is_raised == @is_wanted or not reading.touching.has(@pin) { @is_blocked = false }
  if @is_raised != @is_wanted and @pulses >= 3 { @is_faulty = true }
}

// A simulator that keeps its last reading, and can have a finger come and go during a pulse.
type Bench { grid: Simulator, reading: Reading? = none, tap: Pin? = none }

Bench is Tablet {
  fn read(edit self) -> Tablet.read {
    reading = @grid.scan()
    @reading = reading
    :sensed(reading)
  }

  fn pulse(edit self, pulse: Pulse) -> Tablet.pulse {
    if @tap is some(pin) { @grid.place_finger(pin, 1, :firm) }
    @grid.apply(pulse) catch _ { panic("a pulse broke the hardware's rules") }
    if @tap.take() is not none { @grid.lift_fingers() }
    :sent
  }
}

type Session {
  driver: Driver,
  bench: Bench,
  plain: List<PlainPin>,
  hand: List<Pin> = [Pin { row: 0, column: 0 }],
  // The pins that have ever jammed or slipped.
  damaged: Set<Pin> = Set(),
}

fn Session.new(width: Size, height: Size, pin_limit: Int) -> Session {
  Session {
    driver: Driver(Bitmap(width, height), pin_limit),
    bench: Bench { grid: Simulator(width, height, pin_limit) },
    plain: List.filled_by(width * height, at => {
      PlainPin { pin: Pin { row: at / width, column: at % width } }
    }),
  }
}

fn Session.show(edit self, picture: Bitmap) {
  @driver.show(picture)
  for edit plain in @plain {
    if picture.has(plain.pin) == plain.is_wanted { continue }
    plain = PlainPin { ..plain, is_wanted: not plain.is_wanted, pulses: 0, is_blocked: false }
  }
}

fn Session.step(edit self) -> Progress {
  known = @driver.faults().map(fault => fault.pin)
  progress = with Tablet = edit @bench { @driver.step() }
  reading = @bench.reading else panic("a step didn't read the sensors")
  @check_harm(reading, known, progress)
  @check_against_plain(reading, progress)
  progress
}

// These checks use the spec's words and the simulated grid, and not the plain version.
fn Session.check_harm(self, reading: Reading, known: [Pin], progress: Progress) {
  picture = @driver.picture
  for fault in @driver.faults() {
    expect @damaged.has(fault.pin)
    expect known.has(fault.pin) or not reading.touched.has(fault.pin)
  }

  match progress {
    :pulsed(pulse) => {
      expect 1 <= pulse.pins().size <= @driver.pin_limit
      expect pulse.pins().all(pin => reading.raised.has(pin) != picture.has(pin))
    }
    :waiting(_) => expect not @bench.grid.touching.is_blank()
    :complete(faults) => for plain in @plain {
      is_wrong = @bench.grid.raised.has(plain.pin) != picture.has(plain.pin)
      expect is_wrong == faults.any(fault => fault.pin == plain.pin and fault.is_misleading)
    }
  }
}

fn Session.check_against_plain(edit self, reading: Reading, progress: Progress) {
  for edit plain in @plain { plain.observe(reading) }
  felt = if reading.touching.is_blank() { reading.touched } else { reading.touching }
  if not felt.is_blank() {
    @hand = @plain.map(plain => plain.pin).filter(pin => felt.has(pin))
  }

  faults = @plain.filter(plain => plain.is_faulty).map(plain => {
    is_misleading = plain.is_raised != plain.is_wanted
    Fault { pin: plain.pin, is_raised: plain.is_raised, is_misleading }
  })

  expect @driver.faults() == faults

  unfinished = @plain.count(plain => plain.is_unfinished())
  due = @plain.filter(plain => plain.is_unfinished() and not plain.is_blocked).map(p => p.pin)
  match progress {
    :complete(listed) => expect unfinished == 0 and listed == faults
    :waiting(count) => expect due.is_empty() and count == unfinished and count > 0
    :pulsed(pulse) => {
      expect due.min_by(pin => distance(@hand, pin)) is some(pin) and pulse.selects(pin)
      expect pulse.pins().all(pin => due.has(pin))
      for edit plain in @plain {
        if not pulse.selects(plain.pin) { continue }
        plain.pulses += 1
        plain.is_blocked = true
      }
    }
  }
}

fn distance(hand: [Pin], pin: Pin) -> Int {
  hand.map(at => (at.row - pin.row).pow(2) + (at.column - pin.column).pow(2)).min()
    else panic("the hand is always somewhere")
}

test "the rules hold whatever fingers and pins do" (seed: Int) {
  var rng = random.new(seed)
  (width, height) = [(1, 1), (4, 3), (66, 2), (2, 66)][rng.below(4)]
  var session = Session(width, height, [1, 5, 40, 1000][rng.below(4)])
  for turn in 0..100 {
    pin = Pin { row: rng.below(height), column: rng.below(width) }
    match if turn == 0 { 0 } else { rng.below(24) } {
      0 => {
        percent = [10, 50, 100][rng.below(3)]
        session.show(Bitmap.drawn_by(width, height, _ => rng.below(100) < percent))
      }
      1 => session.bench.grid.place_finger(pin, rng.below(3), :firm)
      2 => session.bench.grid.place_finger(pin, rng.below(3), :light)
      3 | 4 => session.bench.grid.lift_fingers()
      5 | 6 => session.bench.tap = pin
      7 | 8 => {
        session.bench.grid.set_jammed(pin, rng.below(4) > 0)
        session.damaged.add(pin)
      }
      9 => {
        session.bench.grid.push(pin, rng.below(2) == 0)
        session.damaged.add(pin)
      }
      else => _ = session.step()
    }
  }

  // With the hand gone, no pin needs more than three pulses.
  session.bench.grid.lift_fingers()
  session.bench.tap = none
  var pulses = 0
  while session.step() is not :complete(_) {
    pulses += 1
    expect pulses <= 3 * width * height
  }
}

test "a picture takes no more pulses than sending it a row at a time" (seed: Int) {
  var rng = random.new(seed)
  pin_limit = [3, 16, 200][rng.below(3)]
  percent = [5, 50, 95][rng.below(3)]
  before = Bitmap.drawn_by(70, 8, _ => rng.below(100) < 30)
  picture = Bitmap.drawn_by(70, 8, _ => rng.below(100) < percent)
  var grid = Simulator(70, 8, pin_limit), driver = Driver(picture, pin_limit), row_by_row = 0
  for row in 0..8 {
    pins = List.filled_by(70, column => Pin { row, column })
    for pin in pins { grid.push(pin, before.has(pin)) }
    row_by_row += pins.count(pin => picture.has(pin) and not before.has(pin)).ceil_div(pin_limit)
    row_by_row += pins.count(pin => before.has(pin) and not picture.has(pin)).ceil_div(pin_limit)
  }

  grid.place_finger(Pin { row: rng.below(8), column: rng.below(70) }, 1, :light)
  with Tablet = edit grid {
    while driver.step() is :pulsed(_) {}
  }

  expect grid.raised == picture and grid.pulse_count <= row_by_row
}

test "a full-size tablet is finished around two hands and scattered stuck pins" {
  picture = Bitmap.drawn_by(120, 60, pin => pin.row % 5 == 0 or pin.row == pin.column / 2)
  var grid = Simulator(120, 60, 24), driver = Driver(picture, 24)
  jammed = [(0, 0), (10, 63), (10, 64), (59, 119)].map(((row, column)) => Pin { row, column })
  for pin in jammed { grid.set_jammed(pin, true) }
  for column in [30, 90] { grid.place_finger(Pin { row: 41, column }, 2, :firm) }

  // Each finger covers three pins of row 40.
  expect settle(edit driver, edit grid) == :waiting(6)
  grid.lift_fingers()
  faults = jammed.map(pin => Fault { pin, is_raised: false, is_misleading: true })
  expect settle(edit driver, edit grid) == :complete(faults)
  expect grid.raised == Bitmap.drawn_by(120, 60, pin => picture.has(pin) and not jammed.has(pin))
}

fn settle(edit driver: Driver, edit grid: Simulator) -> Progress {
  loop {
    progress = with Tablet = edit grid { driver.step() }
    if progress is not :pulsed(_) { return progress }
  }
}
