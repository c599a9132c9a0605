// Reports pins as stuck, as a reader who knows the tablet would.
import ../bitmap { Bitmap, Pin }
import ../pingraph { Driver, Fault, OffTablet, Progress }
import ../simulator { Simulator }
import ../tablet { Tablet }

type Desk {
  driver: Driver,
  grid: Simulator,
  // The pins of each pulse of the last settle.
  pulses: List<List<Pin>> = [],
}

// A flat tablet 4 wide and 2 high, with these pins jammed down.
fn Desk.new(jammed: [Pin] = []) -> Desk {
  var grid = Simulator(4, 2, 4)
  for pin in jammed { grid.set_jammed(pin, true) }
  Desk { driver: Driver(Bitmap.parse("##..\n...#\n"), 4), grid }
}

fn Desk.step(edit self) -> Progress {
  with Tablet = edit @grid { @driver.step() }
}

fn Desk.settle(edit self) -> Progress {
  @pulses = []
  for _ in 0..1000 {
    progress = @step()
    :pulsed(pulse) = progress else return progress
    @pulses.push(pulse.pins())
  }

  panic("the driver never stopped pulsing")
}

// Checks that the picture is drawn just as if nothing had been reported.
fn Desk.expect_no_report(edit self) {
  expect @settle() == :complete([]) and @pulses.size == 2
  expect @grid.raised.drawing() == "##..\n...#\n"
}

fn at(row: Int, column: Int) -> Pin { Pin { row, column } }

fn stuck_down(pin: Pin) -> Fault { Fault { pin, is_raised: false, is_misleading: true } }

test "a reported pin is listed by the next step, and gets no pulse" {
  var desk = Desk([at(0, 1)])
  desk.driver.report_stuck([at(0, 1)])
  expect desk.driver.faults() == [] and Tablet.read never called
  expect desk.settle() == :complete([stuck_down(at(0, 1))])
  expect desk.pulses == [[at(0, 0)], [at(1, 3)]]
}

test "a reported pin is listed where the reading shows it, even if the picture wants it there" {
  var desk = Desk([at(1, 1)])
  desk.grid.push(at(1, 0), true)
  desk.grid.set_jammed(at(1, 0), true)
  desk.driver.report_stuck([at(1, 1), at(1, 0), at(1, 1)])
  up = Fault { pin: at(1, 0), is_raised: true, is_misleading: true }
  down = Fault { pin: at(1, 1), is_raised: false, is_misleading: false }
  expect desk.settle() == :complete([up, down]) and desk.pulses.size == 2

  desk.driver.show(Bitmap.parse("....\n##..\n"))
  faults = [Fault { ..up, is_misleading: false }, Fault { ..down, is_misleading: true }]
  expect desk.driver.faults() == faults
  expect desk.settle() == :complete(faults)
  expect desk.pulses == [[at(0, 0), at(0, 1)], [at(1, 3)]]
}

test "a report is refused whole, for its first pin that's off the tablet" {
  var desk = Desk()
  expect desk.driver.report_stuck([at(0, 1), at(2, 0), at(0, 4)]) fails OffTablet { pin }
    and pin == at(2, 0)
  off = each(at(0, -1), at(-1, 0), at(0, 4), at(Int.max_value(), Int.min_value()))
  expect desk.driver.report_stuck([off]) fails OffTablet { pin: told } and told == off
  desk.driver.report_stuck([])
  desk.expect_no_report()
}

expect "{OffTablet { pin: at(2, 0) }}" == "the tablet has no pin at row 2, column 0"

test "a report is used up once its pin is listed, and naming a listed pin changes nothing" {
  var desk = Desk()
  desk.driver.report_stuck([at(0, 1)])
  expect desk.settle() == :complete([stuck_down(at(0, 1))])

  if each(true, false) { desk.driver.report_stuck([at(0, 1)]) }
  desk.grid.push(at(0, 1), true)
  expect desk.step() == :complete([])

  desk.grid.push(at(0, 1), false)
  expect desk.step() is :pulsed(pulse) and pulse.pins() == [at(0, 1)]
  expect desk.step() == :complete([])
}

test "forgetting the faults drops a report" {
  var desk = Desk()
  desk.driver.report_stuck([at(0, 1)])
  desk.driver.forget_faults()
  desk.expect_no_report()
}

test "a lost reading leaves a report standing" {
  var desk = Desk([at(0, 1)])
  desk.driver.report_stuck([at(0, 1)])
  Tablet.read.answer_next(:down)
  expect desk.step() fails :tablet_down
  expect desk.driver.faults() == []

  expect desk.step() is :pulsed(first) and first.pins() == [at(0, 0)]
  expect desk.driver.faults() == [stuck_down(at(0, 1))]
  expect desk.step() is :pulsed(second) and second.pins() == [at(1, 3)]
  expect desk.step() == :complete([stuck_down(at(0, 1))])
}

test "a new sheet leaves a report standing" {
  var desk = Desk([at(0, 1)])
  desk.driver.report_stuck([at(0, 1)])
  desk.driver.open(Bitmap.drawn_by(8, 4, dot => dot == at(0, 2) or dot == at(3, 7)))
  expect desk.driver.faults() == []
  expect desk.settle() == :complete([stuck_down(at(0, 1))]) and desk.pulses == [[at(1, 3)]]
}

test "a stuck pin that wasn't reported still takes three pulses" {
  var desk = Desk([at(0, 1), at(1, 3)])
  desk.driver.report_stuck([at(0, 1)])
  expect desk.settle() == :complete([stuck_down(at(0, 1)), stuck_down(at(1, 3))])
  expect desk.pulses == [[at(0, 0)], [at(1, 3)], [at(1, 3)], [at(1, 3)]]
}

test "a reported pin doesn't keep the picture from completing when every fourth reading is lost" {
  var desk = Desk([at(0, 1)])
  for _ in 0..5 {
    for _ in 0..3 { expect desk.step() is :pulsed(_) }
    Tablet.read.answer_next(:down)
    expect desk.step() fails :tablet_down
  }

  desk.driver.report_stuck([at(0, 1)])
  expect desk.step() == :complete([stuck_down(at(0, 1))])
}

// The next three are rule 4 of NOTES.md, which holds for a reported pin too.
test "a reported pin that's wrong isn't listed until the finger on it has gone" {
  var desk = Desk([at(0, 1)])
  desk.grid.place_finger(at(0, 1), 0, each(:light, :firm))
  desk.driver.report_stuck([at(0, 1), at(1, 3)])
  for _ in 0..5 {
    expect desk.settle() == :waiting(1) and desk.driver.faults() == [stuck_down(at(1, 3))]
  }

  // The first reading still shows that the finger was there, so the pin gets one more pulse.
  desk.grid.lift_fingers()
  expect desk.settle() == :complete([stuck_down(at(0, 1)), stuck_down(at(1, 3))])
  expect desk.pulses == [[at(0, 1)]]
}

test "a report outlasts steps that complete with a finger on its pin" {
  var desk = Desk([at(1, 1)])
  desk.grid.place_finger(at(1, 1), 0, :light)
  desk.driver.report_stuck([at(1, 1)])
  for _ in 0..5 { expect desk.settle() == :complete([]) }

  desk.grid.lift_fingers()
  expect desk.step() == :complete([])
  expect desk.step() == :complete([Fault { pin: at(1, 1), is_raised: false, is_misleading: false }])
}

test "a tap since the last reading puts a report off by one reading" {
  var desk = Desk()
  _ = desk.settle()
  desk.grid.place_finger(at(0, 1), 0, :firm)
  desk.grid.lift_fingers()
  desk.driver.report_stuck([at(0, 1)])
  expect desk.step() is :pulsed(_) and desk.driver.faults() == []
  expect desk.step() == :complete([Fault { pin: at(0, 1), is_raised: true, is_misleading: false }])
}

test "a listed pin that gives under a finger and springs back keeps its warning" {
  var desk = Desk()
  pin = at(1, 0)
  desk.grid.push(pin, true)
  desk.grid.set_jammed(pin, true)
  desk.driver.report_stuck([pin])
  up = Fault { pin, is_raised: true, is_misleading: true }
  expect desk.settle() == :complete([up])

  desk.grid.set_jammed(pin, false)
  desk.grid.place_finger(pin, 0, :firm)
  expect desk.step() == :complete([Fault { pin, is_raised: false, is_misleading: false }])

  desk.grid.lift_fingers()
  desk.grid.place_finger(pin, 0, :light)
  desk.grid.push(pin, true)
  desk.grid.set_jammed(pin, true)
  expect desk.step() == :complete([up])

  desk.grid.lift_fingers()
  for _ in 0..2 { expect desk.step() == :complete([up]) }
  expect Tablet.pulse.calls.all(call => not call.args.pulse.selects(pin))
}

test "a listed pin that a finger pushes down comes off the list once it's seen down and untouched" {
  var desk = Desk()
  pin = at(0, 1)
  _ = desk.settle()
  desk.driver.report_stuck([pin])
  expect desk.step() == :complete([Fault { pin, is_raised: true, is_misleading: false }])

  desk.grid.place_finger(pin, 0, :firm)
  expect desk.step() == :complete([stuck_down(pin)])
  desk.grid.lift_fingers()
  expect desk.step() == :complete([stuck_down(pin)])

  expect desk.step() is :pulsed(pulse) and pulse.pins() == [pin]
  expect desk.driver.faults() == [] and desk.grid.raised.has(pin)
  expect desk.step() == :complete([])
}

test "a reported pin is a suspect before it's listed, and while a finger keeps it off the list" {
  both = [at(0, 1), at(1, 1)]
  var desk = Desk(both)
  desk.driver.report_stuck([at(1, 1), at(0, 1), at(1, 1)])
  expect desk.driver.faults() == [] and desk.driver.suspect_pins() == both
  expect Tablet.read never called

  desk.grid.place_finger(at(1, 1), 0, :light)
  expect desk.settle() == :complete([stuck_down(at(0, 1))]) and desk.driver.suspect_pins() == both

  desk.grid.lift_fingers()
  for _ in 0..2 { _ = desk.step() }
  expect desk.driver.faults().map(fault => fault.pin) == both and desk.driver.suspect_pins() == both
  expect desk.driver.unfinished_pins() == []

  desk.driver.forget_faults()
  expect desk.driver.suspect_pins() == [] and desk.driver.unfinished_pins() == [at(0, 1)]
}

test "the suspects are the reported pins and those that the driver found" {
  var desk = Desk([at(0, 1), at(1, 3)])
  desk.grid.place_finger(at(0, 1), 0, :light)
  desk.driver.report_stuck([at(0, 1)])
  expect desk.settle() == :waiting(1) and desk.driver.faults() == [stuck_down(at(1, 3))]
  expect desk.driver.suspect_pins() == [at(0, 1), at(1, 3)]
  expect desk.driver.unfinished_pins() == [at(0, 1)]
}

test "every pin of a full-size tablet can be reported at once, and none gets a pulse" {
  picture = Bitmap.drawn_by(120, 60, pin => pin.row % 5 == 0)
  var desk = Desk { driver: Driver(picture, 24), grid: Simulator(120, 60, 24) }
  pins = List.filled_by(120 * 60, n => at(n / 120, n % 120))
  desk.driver.report_stuck(pins.reversed() + pins)
  expect desk.driver.suspect_pins() == pins
  faults = pins.map(pin => Fault { pin, is_raised: false, is_misleading: picture.has(pin) })
  expect desk.step() == :complete(faults)
}
