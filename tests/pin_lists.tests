// The suspect pins and the unfinished pins (rules 14 and 15 of NOTES.md).
import /bitmap { Bitmap }
import /pingraph { Fault }
import /tablet { Tablet }
import ./support/pins { at }
import ./support/rig { Rig, small_tablet, stuck_down }

test "a reported pin is a suspect before it's listed, and while a finger keeps it off the list" {
  both = [at(0, 1), at(1, 1)]
  var rig = small_tablet(both)
  rig.driver.report_stuck([at(1, 1), at(0, 1), at(1, 1)])
  expect rig.driver.faults() == [] and rig.driver.suspect_pins() == both
  expect Tablet.read never called

  rig.bench.grid.place_finger(at(1, 1), 0, :light)
  expect rig.settle() == :complete([stuck_down(at(0, 1))]) and rig.driver.suspect_pins() == both

  rig.bench.grid.lift_fingers()
  for _ in 0..2 { _ = rig.step() }
  expect rig.driver.faults().map(fault => fault.pin) == both and rig.driver.suspect_pins() == both
  expect rig.driver.unfinished_pins() == []

  rig.driver.forget_faults()
  expect rig.driver.suspect_pins() == [] and rig.driver.unfinished_pins() == [at(0, 1)]
}

test "the suspects are the reported pins and those that the driver found" {
  var rig = small_tablet([at(0, 1), at(1, 3)])
  rig.bench.grid.place_finger(at(0, 1), 0, :light)
  rig.driver.report_stuck([at(0, 1)])
  expect rig.settle() == :waiting(1) and rig.driver.faults() == [stuck_down(at(1, 3))]
  expect rig.driver.suspect_pins() == [at(0, 1), at(1, 3)]
  expect rig.driver.unfinished_pins() == [at(0, 1)]
}

test "the unfinished pins go by the last reading that arrived, and the present picture" {
  var rig = small_tablet()
  wanted = [at(0, 0), at(0, 1), at(1, 3)]
  expect rig.driver.unfinished_pins() == wanted and Tablet.read never called
  expect rig.pulsed_columns() == [0, 1] and rig.driver.unfinished_pins() == wanted
  Tablet.read.answer_next(:down)
  expect rig.step() fails :tablet_down
  expect rig.driver.unfinished_pins() == wanted
  expect rig.pulsed_columns() == [3] and rig.driver.unfinished_pins() == [at(1, 3)]
  expect rig.step() == :complete([]) and rig.driver.unfinished_pins() == []

  rig.driver.show(Bitmap.parse("#...\n#...\n"))
  expect rig.driver.unfinished_pins() == [at(0, 1), at(1, 0), at(1, 3)]
}

test "the suspects carry a report that's still standing over to the next run" {
  both = [at(0, 1), at(1, 1)]
  var rig = small_tablet(both)
  rig.bench.grid.place_finger(at(1, 1), 0, :light)
  rig.driver.report_stuck([at(1, 1)])
  expect rig.settle() == :complete([stuck_down(at(0, 1))]) and rig.pulses.size == 4

  var next_run = small_tablet(both)
  next_run.driver.report_stuck(rig.driver.suspect_pins())
  harmless = Fault { pin: at(1, 1), is_raised: false, is_misleading: false }
  expect next_run.settle() == :complete([stuck_down(at(0, 1)), harmless])
  expect next_run.pulses == [(:raise, [at(0, 0)]), (:raise, [at(1, 3)])]
}

test "every list is in reading order, on either side of a word's edge" {
  wanted = [at(0, 63), at(0, 64), at(0, 129), at(1, 0)]
  suspects = [at(0, 64), at(0, 129), at(1, 0)]
  var rig = Rig.showing(Bitmap.drawn_by(130, 2, pin => wanted.has(pin)), 2)
  rig.driver.report_stuck(suspects.reversed())
  expect rig.driver.suspect_pins() == suspects and rig.driver.unfinished_pins() == wanted
  expect rig.pulsed() == (:raise, [at(0, 63)]) and rig.driver.unfinished_pins() == [at(0, 63)]
  expect rig.step() == :complete(suspects.map(stuck_down))
}
