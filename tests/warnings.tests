// A listed pin keeps its warning until it's seen to move with no finger on it (rule 13 of
// NOTES.md).
import /bitmap { Bitmap }
import /pingraph { Fault }
import /tablet { Tablet }
import ./support/pins { at }
import ./support/rig { Rig, small_tablet, stuck_down }

test "a fault stays listed from picture to picture, and says whether it misleads" {
  var rig = Rig("..\n")
  rig.bench.grid.push(at(0, 1), true)
  rig.jam(at(0, 1))
  fault = Fault { pin: at(0, 1), is_raised: true, is_misleading: true }
  expect rig.settle() == :complete([fault])

  rig.driver.show(Bitmap.parse(".#\n"))
  expect rig.step() == :complete([Fault { ..fault, is_misleading: false }])
  rig.driver.show(Bitmap.parse("..\n"))
  rig.bench.grid.place_finger(at(0, 1), 0, :light)
  expect rig.step() == :complete([fault])
}

test "a listed pin is back in use once it's seen to move, or the faults are forgotten" {
  var rig = Rig("#\n")
  rig.jam(at(0, 0))
  _ = rig.settle()
  rig.free(at(0, 0))
  expect rig.settle() == :complete([stuck_down(at(0, 0))])

  if each(true, false) { rig.bench.grid.push(at(0, 0), true) } else { rig.driver.forget_faults() }
  expect rig.settle() == :complete([]) and rig.drawing() == "#\n"
}

test "a listed pin that gives under a finger and springs back keeps its warning" {
  var rig = small_tablet()
  pin = at(1, 0)
  rig.bench.grid.push(pin, true)
  rig.jam(pin)
  rig.driver.report_stuck([pin])
  up = Fault { pin, is_raised: true, is_misleading: true }
  expect rig.settle() == :complete([up])

  rig.free(pin)
  rig.bench.grid.place_finger(pin, 0, :firm)
  expect rig.step() == :complete([Fault { pin, is_raised: false, is_misleading: false }])

  rig.bench.grid.lift_fingers()
  rig.bench.grid.place_finger(pin, 0, :light)
  rig.bench.grid.push(pin, true)
  rig.jam(pin)
  expect rig.step() == :complete([up])

  rig.bench.grid.lift_fingers()
  for _ in 0..2 { expect rig.step() == :complete([up]) }
  expect Tablet.pulse.calls.all(call => not call.args.pulse.selects(pin))
}

test "a listed pin that a finger pushes down comes off the list once it's seen down and untouched" {
  var rig = small_tablet()
  pin = at(0, 1)
  _ = rig.settle()
  rig.driver.report_stuck([pin])
  expect rig.step() == :complete([Fault { pin, is_raised: true, is_misleading: false }])

  rig.bench.grid.place_finger(pin, 0, :firm)
  expect rig.step() == :complete([stuck_down(pin)])
  rig.bench.grid.lift_fingers()
  expect rig.step() == :complete([stuck_down(pin)])

  expect rig.step() is :pulsed(pulse) and pulse.pins() == [pin]
  expect rig.driver.faults() == [] and rig.bench.grid.raised.has(pin)
  expect rig.step() == :complete([])
}

test "a listed pin that gives and stays down comes off the list, and is found again if it sticks" {
  var rig = small_tablet()
  pin = at(1, 0)
  rig.stick(pin, is_up: true)
  rig.driver.report_stuck([pin])
  up = Fault { pin, is_raised: true, is_misleading: true }
  expect rig.settle() == :complete([up])

  rig.free(pin)
  rig.bench.grid.place_finger(pin, 0, :firm)
  down = Fault { pin, is_raised: false, is_misleading: false }
  expect rig.step() == :complete([down])
  rig.bench.grid.lift_fingers()
  expect rig.step() == :complete([down])
  expect rig.step() == :complete([]) and rig.driver.suspect_pins() == []

  rig.stick(pin, is_up: true)
  expect rig.settle() == :complete([up])
  expect rig.pulses == [(:lower, [pin]), (:lower, [pin]), (:lower, [pin])]
}
