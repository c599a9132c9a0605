// Readings and pulses that are lost, and pulses that aren't confirmed.
import /bitmap { Bitmap, Pin }
import /tablet { Tablet }
import ./support/pins { at }
import ./support/rig { Rig, stuck_down }

test "the driver reports a lost call, and carries on afterward" {
  var rig = Rig("##\n")
  Tablet.read.answer_next(:down)
  expect rig.step() fails :tablet_down
  Tablet.read.answer_next(each(:timed_out, :canceled, :malformed))
  expect rig.step() fails :no_answer
  Tablet.pulse.answer_next(:down)
  expect rig.step() fails :tablet_down
  Tablet.pulse.answer_next(each(:timed_out, :canceled, :malformed))
  expect rig.step() fails :no_answer
  expect rig.settle() == :complete([]) and rig.drawing() == "##\n"
}

test "a touch that was in a lost reading still excuses the pin" {
  var rig = Rig("#\n")
  rig.jam(at(0, 0))
  for _ in 0..3 { _ = rig.step() }
  rig.bench.grid.place_finger(at(0, 0), 0, :firm)
  rig.bench.grid.lift_fingers()
  _ = rig.bench.grid.scan()
  Tablet.read.answer_next(:timed_out)
  expect rig.step() fails :no_answer
  expect rig.step() is :pulsed(_) and rig.driver.faults() == []
}

test "pulses that never arrived aren't held against a pin" {
  var rig = Rig("#\n")
  for _ in 0..5 {
    Tablet.pulse.answer_next(:down)
    expect rig.step() fails :tablet_down
  }

  expect rig.settle() == :complete([]) and rig.drawing() == "#\n"
}

// Six pins with a limit of one, after seven runs of readings that each begin with a lost one.
fn lossy_rig(stuck: [Pin], readings_in_a_row: Int) -> Rig {
  var rig = Rig("######\n", 1)
  for pin in stuck { rig.jam(pin) }
  for _ in 0..7 {
    Tablet.read.answer_next(:down)
    expect rig.step() fails :tablet_down
    for _ in 0..readings_in_a_row { _ = rig.step() }
  }

  expect rig.bench.grid.raised == Bitmap.drawn_by(6, 1, pin => not stuck.has(pin))
  rig
}

test "a stuck pin is found and the rest is finished, though every fifth reading is lost" {
  stuck = at(0, each(0..6))
  var rig = lossy_rig([stuck], 4)
  expect rig.step() == :complete([stuck_down(stuck)])
}

test "any stuck pins are found and the rest is finished, though every seventh reading is lost" {
  stuck = List.filled_by(6, column => at(0, column)).filter(_ => each(false, true))
  var rig = lossy_rig(stuck, 6)
  expect rig.step() == :complete(stuck.map(stuck_down))
}

// They take turns, so none gets three pulses between two losses. NOTES.md allows this.
test "if every fifth reading is lost, several stuck pins are only found once the link recovers" {
  stuck = [at(0, 0), at(0, 2), at(0, 3)]
  var rig = lossy_rig(stuck, 4)
  expect rig.driver.faults() == []
  expect rig.settle() == :complete(stuck.map(stuck_down))
  expect rig.drawing() == ".#..##\n"
}

test "a pulse that moved its pins but wasn't confirmed isn't sent again" {
  var rig = Rig("###\n", 2)
  rig.step_unconfirmed()
  expect rig.drawing() == "##.\n"
  expect rig.step() is :pulsed(pulse) and pulse.pins() == [at(0, 2)]
  expect rig.step() == :complete([]) and rig.bench.grid.pulse_count == 2
}

test "an unconfirmed pulse neither counts against a stuck pin nor excuses it" {
  var rig = Rig("#\n")
  rig.jam(at(0, 0))
  for _ in 0..2 { _ = rig.step() }
  for _ in 0..5 { rig.step_unconfirmed() }
  expect rig.driver.faults() == []
  expect rig.step() is :pulsed(_)
  expect rig.step() == :complete([stuck_down(at(0, 0))])
}

test "the driver only waits for a finger once a pulse to its pin has been confirmed" {
  var rig = Rig("#\n")
  rig.bench.grid.place_finger(at(0, 0), 0, :firm)
  rig.step_unconfirmed()
  expect rig.pulsed() == (:raise, [at(0, 0)])
  expect rig.step() == :waiting(1) and rig.driver.faults() == []
}
