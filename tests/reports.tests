// Reports pins as stuck, as a reader who knows the tablet would (rule 12 of NOTES.md).
import /bitmap { Bitmap }
import /pingraph { Fault, OffTablet }
import /tablet { Tablet }
import ./support/pins { all_pins, at }
import ./support/rig { Rig, small_tablet, stuck_down }

// Checks that the picture is drawn just as if nothing had been reported.
fn Rig.expect_no_report(edit self) {
  expect @settle() == :complete([]) and @pulses.size == 2
  expect @drawing() == "##..\n...#\n"
}

test "a reported pin is listed by the next step, and gets no pulse" {
  var rig = small_tablet([at(0, 1)])
  rig.driver.report_stuck([at(0, 1)])
  expect rig.driver.faults() == [] and Tablet.read never called
  expect rig.settle() == :complete([stuck_down(at(0, 1))])
  expect rig.pulses == [(:raise, [at(0, 0)]), (:raise, [at(1, 3)])]
}

test "a reported pin is listed where the reading shows it, even if the picture wants it there" {
  var rig = small_tablet([at(1, 1)])
  rig.bench.grid.push(at(1, 0), true)
  rig.jam(at(1, 0))
  rig.driver.report_stuck([at(1, 1), at(1, 0), at(1, 1)])
  up = Fault { pin: at(1, 0), is_raised: true, is_misleading: true }
  down = Fault { pin: at(1, 1), is_raised: false, is_misleading: false }
  expect rig.settle() == :complete([up, down]) and rig.pulses.size == 2

  rig.driver.show(Bitmap.parse("....\n##..\n"))
  faults = [Fault { ..up, is_misleading: false }, Fault { ..down, is_misleading: true }]
  expect rig.driver.faults() == faults
  expect rig.settle() == :complete(faults)
  expect rig.pulses == [(:lower, [at(0, 0), at(0, 1)]), (:lower, [at(1, 3)])]
}

test "a report is refused whole, for its first pin that's off the tablet" {
  var rig = small_tablet()
  expect rig.driver.report_stuck([at(0, 1), at(2, 0), at(0, 4)]) fails OffTablet { pin }
    and pin == at(2, 0)
  off = each(at(0, -1), at(-1, 0), at(0, 4), at(Int.max_value(), Int.min_value()))
  expect rig.driver.report_stuck([off]) fails OffTablet { pin: told } and told == off
  rig.driver.report_stuck([])
  rig.expect_no_report()
}

expect "{OffTablet { pin: at(2, 0) }}" == "the tablet has no pin at row 2, column 0"

test "a report is used up once its pin is listed, and naming a listed pin changes nothing" {
  var rig = small_tablet()
  rig.driver.report_stuck([at(0, 1)])
  expect rig.settle() == :complete([stuck_down(at(0, 1))])

  if each(true, false) { rig.driver.report_stuck([at(0, 1)]) }
  rig.bench.grid.push(at(0, 1), true)
  expect rig.step() == :complete([])

  rig.bench.grid.push(at(0, 1), false)
  expect rig.step() is :pulsed(pulse) and pulse.pins() == [at(0, 1)]
  expect rig.step() == :complete([])
}

test "forgetting the faults drops a report" {
  var rig = small_tablet()
  rig.driver.report_stuck([at(0, 1)])
  rig.driver.forget_faults()
  rig.expect_no_report()
}

test "a lost reading leaves a report standing" {
  var rig = small_tablet([at(0, 1)])
  rig.driver.report_stuck([at(0, 1)])
  Tablet.read.answer_next(:down)
  expect rig.step() fails :tablet_down
  expect rig.driver.faults() == []

  expect rig.step() is :pulsed(first) and first.pins() == [at(0, 0)]
  expect rig.driver.faults() == [stuck_down(at(0, 1))]
  expect rig.step() is :pulsed(second) and second.pins() == [at(1, 3)]
  expect rig.step() == :complete([stuck_down(at(0, 1))])
}

test "a new sheet leaves a report standing" {
  var rig = small_tablet([at(0, 1)])
  rig.driver.report_stuck([at(0, 1)])
  rig.driver.open(Bitmap.drawn_by(8, 4, dot => dot == at(0, 2) or dot == at(3, 7)))
  expect rig.driver.faults() == []
  expect rig.settle() == :complete([stuck_down(at(0, 1))]) and rig.pulses == [(:raise, [at(1, 3)])]
}

test "a stuck pin that wasn't reported still takes three pulses" {
  var rig = small_tablet([at(0, 1), at(1, 3)])
  rig.driver.report_stuck([at(0, 1)])
  expect rig.settle() == :complete([stuck_down(at(0, 1)), stuck_down(at(1, 3))])
  expect rig.pulses
    == [(:raise, [at(0, 0)]), (:raise, [at(1, 3)]), (:raise, [at(1, 3)]), (:raise, [at(1, 3)])]
}

test "a reported pin doesn't keep the picture from completing when every fourth reading is lost" {
  var rig = small_tablet([at(0, 1)])
  for _ in 0..5 {
    for _ in 0..3 { expect rig.step() is :pulsed(_) }
    Tablet.read.answer_next(:down)
    expect rig.step() fails :tablet_down
  }

  rig.driver.report_stuck([at(0, 1)])
  expect rig.step() == :complete([stuck_down(at(0, 1))])
}

// The next three are rule 4 of NOTES.md, which holds for a reported pin too.
test "a reported pin that's wrong isn't listed until the finger on it has gone" {
  var rig = small_tablet([at(0, 1)])
  rig.bench.grid.place_finger(at(0, 1), 0, each(:light, :firm))
  rig.driver.report_stuck([at(0, 1), at(1, 3)])
  for _ in 0..5 {
    expect rig.settle() == :waiting(1) and rig.driver.faults() == [stuck_down(at(1, 3))]
  }

  // The first reading still shows that the finger was there, so the pin gets one more pulse.
  rig.bench.grid.lift_fingers()
  expect rig.settle() == :complete([stuck_down(at(0, 1)), stuck_down(at(1, 3))])
  expect rig.pulses == [(:raise, [at(0, 1)])]
}

test "a report outlasts steps that complete with a finger on its pin" {
  var rig = small_tablet([at(1, 1)])
  rig.bench.grid.place_finger(at(1, 1), 0, :light)
  rig.driver.report_stuck([at(1, 1)])
  for _ in 0..5 { expect rig.settle() == :complete([]) }

  rig.bench.grid.lift_fingers()
  expect rig.step() == :complete([])
  expect rig.step() == :complete([Fault { pin: at(1, 1), is_raised: false, is_misleading: false }])
}

test "a tap since the last reading puts a report off by one reading" {
  var rig = small_tablet()
  _ = rig.settle()
  rig.bench.grid.place_finger(at(0, 1), 0, :firm)
  rig.bench.grid.lift_fingers()
  rig.driver.report_stuck([at(0, 1)])
  expect rig.step() is :pulsed(_) and rig.driver.faults() == []
  expect rig.step() == :complete([Fault { pin: at(0, 1), is_raised: true, is_misleading: false }])
}

test "every pin of a full-size tablet can be reported at once, and none gets a pulse" {
  picture = Bitmap.drawn_by(120, 60, pin => pin.row % 5 == 0)
  var rig = Rig.showing(picture, 24)
  pins = all_pins(picture)
  rig.driver.report_stuck(pins.reversed() + pins)
  expect rig.driver.suspect_pins() == pins
  faults = pins.map(pin => Fault { pin, is_raised: false, is_misleading: picture.has(pin) })
  expect rig.step() == :complete(faults)
}
