// Pins that a finger blocks are retried, and are never declared broken (rules 4 and 6 of NOTES.md).
import /bitmap { Bitmap }
import ./support/bench { Tap }
import ./support/pins { at }
import ./support/rig { Rig, small_tablet, stuck_down }

test "a blocked pin isn't pushed again until the finger lifts" {
  var rig = Rig("###\n")
  rig.bench.grid.place_finger(at(0, 1), 0, :firm)
  for _ in 0..10 { expect rig.settle() == :waiting(1) }
  expect rig.drawing() == "#.#\n" and rig.bench.grid.pulse_count == 1

  rig.bench.grid.lift_fingers()
  expect rig.settle() == :complete([])
  expect rig.drawing() == "###\n" and rig.bench.grid.pulse_count == 2
}

test "a pin that a finger pushes down later is raised again" {
  var rig = Rig("#\n")
  _ = rig.settle()
  for _ in 0..10 {
    rig.bench.grid.place_finger(at(0, 0), 0, :firm)
    expect rig.settle() == :waiting(1)
    rig.bench.grid.lift_fingers()
    expect rig.settle() == :complete([]) and rig.drawing() == "#\n"
  }
}

test "a pin under a light finger keeps up with a changing picture" {
  var rig = Rig("#\n")
  rig.bench.grid.place_finger(at(0, 0), 0, :light)
  for drawing in [".\n", "#\n", ".\n", "#\n"] {
    expect rig.step() is :pulsed(_)
    rig.driver.show(Bitmap.parse(drawing))
  }
}

test "a stuck pin isn't judged until the finger on it has gone" {
  var rig = Rig("#\n")
  rig.jam(at(0, 0))
  rig.bench.grid.place_finger(at(0, 0), 0, each(:light, :firm))
  for _ in 0..10 {
    expect rig.settle() == :waiting(1) and rig.driver.faults() == []
  }

  rig.bench.grid.lift_fingers()
  expect rig.settle() == :complete([stuck_down(at(0, 0))]) and rig.bench.grid.pulse_count == 4
}

test "a finger that's only there during the pulses doesn't get a pin declared broken" {
  var rig = Rig("#\n", 1)
  for _ in 0..20 {
    rig.bench.tap = Tap { center: at(0, 0) }
    expect rig.step() is :pulsed(_) and rig.driver.faults() == []
  }
}

test "a full-size tablet is finished around two hands and scattered stuck pins" {
  picture = Bitmap.drawn_by(120, 60, pin => pin.row % 5 == 0 or pin.row == pin.column / 2)
  var rig = Rig.showing(picture, 24)
  jammed = [at(0, 0), at(10, 63), at(10, 64), at(59, 119)]
  for pin in jammed { rig.jam(pin) }
  for column in [30, 90] { rig.bench.grid.place_finger(at(41, column), 2, :firm) }

  // Each finger covers three pins of row 40.
  expect rig.settle() == :waiting(6)
  rig.bench.grid.lift_fingers()
  expect rig.settle() == :complete(jammed.map(stuck_down))
  expect rig.bench.grid.raised
    == Bitmap.drawn_by(120, 60, pin => picture.has(pin) and not jammed.has(pin))
}

test "a blocked pin isn't retried when the finger only eases" {
  var rig = small_tablet()
  pin = at(0, 1)
  rig.bench.grid.place_finger(pin, 0, :firm)
  expect rig.settle() == :waiting(1)

  rig.bench.grid.lift_fingers()
  rig.bench.grid.place_finger(pin, 0, :light)
  for _ in 0..2 {
    expect rig.step() == :waiting(1) and rig.driver.unfinished_pins() == [pin]
  }

  rig.bench.grid.lift_fingers()
  expect rig.pulsed() == (:raise, [pin])
  expect rig.step() == :complete([])
}
