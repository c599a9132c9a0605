// Pulses start at the hand, and go in rounds so that no pin is held up (rules 5 and 8 of NOTES.md).
import /bitmap { Bitmap }
import /tablet { Pulse, Tablet }
import ./support/bench { Tap }
import ./support/pins { at }
import ./support/rig { Rig, stuck_down }

test "the picture starts beside the hand, and follows it" {
  var rig = Rig("#########\n", 2)
  rig.bench.grid.place_finger(at(0, 8), 0, :light)
  _ = rig.step()
  expect rig.drawing() == ".......##\n"

  rig.bench.grid.lift_fingers()
  rig.bench.grid.place_finger(at(0, 2), 0, :light)
  _ = rig.step()
  expect rig.drawing() == ".##....##\n"
}

test "a tap between two steps also says where the hand is" {
  var rig = Rig("#####\n", 1)
  rig.bench.grid.place_finger(at(0, 3), 0, :light)
  rig.bench.grid.lift_fingers()
  _ = rig.step()
  expect rig.drawing() == "...#.\n"
}

// The columns of all the pulses so far, whether or not they were confirmed.
fn sent_columns() -> List<Int> {
  Tablet.pulse.calls.flat_map(call => call.args.pulse.pins().map(pin => pin.column))
}

// Four pins with a limit of one, and the nearest is jammed.
fn jammed_rig() -> Rig {
  var rig = Rig("####\n", 1)
  rig.jam(at(0, 0))
  rig
}

test "after a repeat, a pin that hasn't had its turn goes next" {
  var rig = jammed_rig()
  for column in [0, 0, 1, 0, 2, 3] { expect rig.pulsed_columns() == [column] }
  expect rig.step() == :complete([stuck_down(at(0, 0))])
}

test "a stuck pin doesn't hold up the rest when every fourth reading is lost" {
  var rig = jammed_rig()
  for _ in 0..3 {
    for _ in 0..3 { expect rig.step() is :pulsed(_) }
    Tablet.read.answer_next(:down)
    expect rig.step() fails :tablet_down
  }

  expect sent_columns() == [0, 0, 1, 0, 2, 0, 3, 0, 0]
  expect rig.drawing() == ".###\n" and rig.driver.faults() == []
}

test "a stuck pin doesn't hold up the rest when no pulse is confirmed" {
  var rig = jammed_rig()
  for _ in 0..9 { rig.step_unconfirmed() }
  expect sent_columns() == [0, 0, 1, 0, 2, 0, 3, 0, 0]
  expect rig.drawing() == ".###\n" and rig.driver.faults() == []
}

test "a finger that taps during each pulse doesn't hold up the rest" {
  var rig = Rig("####\n", 1)
  for _ in 0..7 {
    rig.bench.tap = Tap { center: at(0, 0) }
    expect rig.step() is :pulsed(_)
  }

  expect sent_columns() == [0, 0, 1, 0, 2, 0, 3]
  expect rig.pulsed_columns() == [0]
  expect rig.step() == :complete([]) and rig.drawing() == "####\n"
}

test "a touch, a lost reading, a new picture and a cleaning neither end a round nor undo a repeat" {
  var rig = jammed_rig()
  for _ in 0..2 { _ = rig.step() }
  match each(0..4) {
    0 => {
      rig.bench.grid.place_finger(at(0, 0), 0, :light)
      rig.bench.grid.lift_fingers()
    }
    1 => {
      Tablet.read.answer_next(:down)
      expect rig.step() fails :tablet_down
    }
    2 => rig.driver.show(Bitmap.parse("###.\n"))
    else => rig.driver.forget_faults()
  }

  for column in [1, 0, 2] { expect rig.pulsed_columns() == [column] }
}

test "a pin keeps its turn when a new picture, sheet or view wants it the other way" {
  var rig = jammed_rig()
  for column in [0, 0, 1, 0] { expect rig.pulsed_columns() == [column] }
  match each(0..3) {
    0 => rig.driver.show(Bitmap.parse("#.##\n"))
    1 => rig.driver.open(Bitmap.parse("#...#.#.\n"))
    else => {
      rig.driver.open(Bitmap.parse("##.####.\n"))
      rig.driver.zoom(1)
      _ = rig.driver.pan(0, 1)
    }
  }

  expect rig.driver.picture.drawing() == "#.##\n"

  // The last pulse was a repeat, so column 1 has to wait for one more, though it's nearer.
  expect rig.pulsed_columns() == [2]
  expect rig.step() == :pulsed(Pulse { direction: :lower, rows: [1], columns: [0b0010] })
}

test "the pulse after a repeat fills its spare budget from any due pins" {
  // The first two pulses take columns 0 and 1. The third starts from column 2.
  var rig = Rig("####\n", 2)
  for column in 0..2 { rig.jam(at(0, column)) }
  for _ in 0..2 { expect rig.pulsed_columns() == [0, 1] }
  expect rig.pulsed_columns() == [1, 2]
}

test "a pin that blinks at the hand doesn't hold up the rest" {
  var rig = Rig("####\n", 1)
  for step, column in [0, 0, 1, 2, 0, 3] {
    rig.driver.show(Bitmap.parse(if step % 2 == 0 { "####\n" } else { ".###\n" }))
    expect rig.pulsed_columns() == [column]
  }

  rig.driver.show(Bitmap.parse("####\n"))
  expect rig.step() == :complete([])
  rig.driver.show(Bitmap.parse(".###\n"))
  expect rig.step() == :pulsed(Pulse { direction: :lower, rows: [1], columns: [0b0001] })
}
