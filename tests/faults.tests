// A pin is listed after three pulses, and its count starts over when it should (rules 3 and 7 of
// NOTES.md).
import /bitmap { Bitmap }
import ./support/pins { at }
import ./support/rig { Rig, stuck_down }

test "a stuck pin is listed after three pulses, and the rest is finished" {
  var rig = Rig("###\n")
  rig.jam(at(0, 0))
  expect rig.settle() == :complete([stuck_down(at(0, 0))])
  expect rig.drawing() == ".##\n" and rig.bench.grid.pulse_count == 3
}

test "a pin that moves at the third pulse isn't faulty" {
  var rig = Rig("#\n")
  rig.jam(at(0, 0))
  for _ in 0..2 { _ = rig.step() }
  rig.free(at(0, 0))
  expect rig.settle() == :complete([]) and rig.drawing() == "#\n"
}

test "a forgotten fault that's still stuck gets three more pulses, and is listed again" {
  var rig = Rig("#\n")
  rig.jam(at(0, 0))
  _ = rig.settle()
  rig.driver.forget_faults()
  expect rig.settle() == :complete([stuck_down(at(0, 0))]) and rig.bench.grid.pulse_count == 6
}

test "a picture that's wiped flat at each cleaning is raised again each time" {
  var rig = Rig("##\n")
  for _ in 0..5 {
    expect rig.settle() == :complete([]) and rig.drawing() == "##\n"
    for column in 0..2 { rig.bench.grid.push(at(0, column), false) }
    rig.driver.forget_faults()
  }
}

test "a pin that's cleaned just before it would be listed is tried again" {
  var rig = Rig("#\n")
  rig.jam(at(0, 0))
  for _ in 0..3 { _ = rig.step() }
  rig.free(at(0, 0))
  rig.driver.forget_faults()
  expect rig.settle() == :complete([]) and rig.drawing() == "#\n"
}

test "pins that keep slipping down are listed, and don't starve the others" {
  // Raising either of the first two pins shakes the other down.
  var rig = Rig("###\n", 1)
  for column in [0, 1, 0, 2, 1, 0, 1] {
    expect rig.step() is :pulsed(pulse) and pulse.pins() == [at(0, column)]
    if column < 2 { rig.bench.grid.push(at(0, 1 - column), false) }
  }

  expect rig.settle() == :complete([stuck_down(at(0, 0))])
  expect rig.drawing() == ".##\n"
}

// The pins of the top row go down with no touch sensed.
fn Rig.knock_down(edit self, columns: [Int]) {
  for column in columns { @bench.grid.push(at(0, column), false) }
}

test "a finished picture that's knocked flat is raised again each time" {
  var rig = Rig("###\n", 3)
  expect rig.settle() == :complete([])
  for _ in 0..10 {
    rig.knock_down([0, 1, 2])
    expect rig.pulsed_columns() == [0, 1, 2] and rig.drawing() == "###\n"
    expect rig.step() == :complete([])
  }
}

test "pins that are knocked down while the driver waits for a finger are raised again each time" {
  var rig = Rig("###\n", 3)
  rig.bench.grid.place_finger(at(0, 0), 0, :firm)
  expect rig.settle() == :waiting(1)
  for _ in 0..10 {
    rig.knock_down([1, 2])
    expect rig.pulsed_columns() == [1, 2] and rig.drawing() == ".##\n"
    expect rig.step() == :waiting(1) and rig.driver.faults() == []
  }
}

test "a pin that keeps slipping during one drawing is listed" {
  var rig = Rig("#####\n", 1)
  for step, column in [0, 1, 0, 2, 0, 3, 4] {
    expect rig.pulsed_columns() == [column]
    if step + 1 is 2 | 4 | 6 { rig.knock_down([0]) }
  }

  expect rig.step() == :complete([stuck_down(at(0, 0))])
}

test "pins that are held down through three pulses with no touch sensed are listed" {
  var rig = Rig("##\n")
  expect rig.settle() == :complete([])
  for _ in 0..3 {
    rig.knock_down([0, 1])
    expect rig.pulsed_columns() == [0, 1]
  }

  rig.knock_down([0, 1])
  expect rig.step() == :complete([stuck_down(at(0, 0)), stuck_down(at(0, 1))])
}

test "a pin that comes off the list keeps its three pulses until a step completes" {
  var rig = Rig("#.\n", 1)
  pin = at(0, 0)
  rig.jam(pin)
  expect rig.settle() == :complete([stuck_down(pin)])

  rig.free(pin)
  rig.bench.grid.push(pin, true)
  rig.driver.show(Bitmap.parse("##\n"))
  expect rig.pulsed() == (:raise, [at(0, 1)]) and rig.driver.faults() == []

  slips_at_once = each(true, false)
  if slips_at_once {
    rig.knock_down([0])
    expect rig.step() == :complete([stuck_down(pin)]) and rig.bench.log.sent is none
  } else {
    expect rig.step() == :complete([])
    rig.knock_down([0])
    expect rig.pulsed() == (:raise, [pin])
    expect rig.step() == :complete([])
  }
}

test "a stuck pin is never listed while the faults are forgotten before each step" {
  var rig = Rig("#\n")
  pin = at(0, 0)
  rig.jam(pin)
  for _ in 0..10 {
    rig.driver.forget_faults()
    expect rig.pulsed() == (:raise, [pin]) and rig.driver.faults() == []
  }

  expect rig.settle() == :complete([stuck_down(pin)]) and rig.pulses.size == 2
}
