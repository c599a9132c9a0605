import random
import ./tests/support/bench { Tap }
import ./tests/support/pins { all_pins, at }
import ./tests/support/rig { Rig, small_tablet, stuck_down }

test "a picture is raised in shared pulses, and then left alone" {
  var rig = Rig("#.#.#\n#####\n#.#.#\n")
  expect rig.settle() == :complete([])
  expect rig.bench.grid.raised == rig.driver.picture and rig.bench.grid.pulse_count == 2
  expect rig.step() == :complete([]) and rig.bench.grid.pulse_count == 2
}

test "a low limit takes more pulses" {
  var rig = Rig("####\n####\n####\n", each(1, 2, 4))
  expect rig.settle() == :complete([])
  expect rig.bench.grid.raised == rig.driver.picture
  expect rig.bench.grid.pulse_count == 12 / rig.driver.pin_limit
}

test "a new picture moves only the pins that differ" {
  var rig = Rig("###.\n")
  _ = rig.settle()
  rig.driver.show(Bitmap.parse(".###\n"))
  expect rig.step() == :pulsed(Pulse { direction: :lower, rows: [1], columns: [0b0001] })
  expect rig.step() == :pulsed(Pulse { direction: :raise, rows: [1], columns: [0b1000] })
  expect rig.step() == :complete([])
}

test "pins that were left up before the driver started come down" {
  var rig = Rig("#..\n")
  rig.bench.grid.push(at(0, 2), true)
  expect rig.settle() == :complete([]) and rig.drawing() == "#..\n"
}

test "a tablet with no pins is complete" {
  var rig = Rig(each("", "\n"))
  expect rig.step() == :complete([])
  expect rig.driver.suspect_pins() == [] and rig.driver.unfinished_pins() == []
}

test "the picture starts beside the hand, and follows it" {
  var rig = Rig("#########\n", 2)
  rig.bench.grid.place_finger(at(0, 8), 0, :light)
  _ = rig.step()
  expect rig.drawing() == ".......##\n"

  rig.bench.grid.lift_fingers()
  rig.bench.grid.place_finger(at(0, 2), 0, :light)
  _ = rig.step()
  expect rig.drawing() == ".##....##\n"
}

test "a tap between two steps also says where the hand is" {
  var rig = Rig("#####\n", 1)
  rig.bench.grid.place_finger(at(0, 3), 0, :light)
  rig.bench.grid.lift_fingers()
  _ = rig.step()
  expect rig.drawing() == "...#.\n"
}

test "a blocked pin isn't pushed again until the finger lifts" {
  var rig = Rig("###\n")
  rig.bench.grid.place_finger(at(0, 1), 0, :firm)
  for _ in 0..10 { expect rig.settle() == :waiting(1) }
  expect rig.drawing() == "#.#\n" and rig.bench.grid.pulse_count == 1

  rig.bench.grid.lift_fingers()
  expect rig.settle() == :complete([])
  expect rig.drawing() == "###\n" and rig.bench.grid.pulse_count == 2
}

test "a pin that a finger pushes down later is raised again" {
  var rig = Rig("#\n")
  _ = rig.settle()
  for _ in 0..10 {
    rig.bench.grid.place_finger(at(0, 0), 0, :firm)
    expect rig.settle() == :waiting(1)
    rig.bench.grid.lift_fingers()
    expect rig.settle() == :complete([]) and rig.drawing() == "#\n"
  }
}

test "a pin under a light finger keeps up with a changing picture" {
  var rig = Rig("#\n")
  rig.bench.grid.place_finger(at(0, 0), 0, :light)
  for drawing in [".\n", "#\n", ".\n", "#\n"] {
    expect rig.step() is :pulsed(_)
    rig.driver.show(Bitmap.parse(drawing))
  }
}

test "a picture or a tablet of another size is refused" {
  var rig = Rig("##\n")
  other = Bitmap.parse(each("###\n", "##\n##\n"))
  expect rig.driver.show(other) fails :wrong_picture_size
  expect rig.driver.picture.drawing() == "##\n"

  good = rig.bench.grid.scan()
  Tablet.read.answer_next(
    :sensed(
      each(
        Reading { ..good, raised: other },
        Reading { ..good, touching: other },
        Reading { ..good, touched: other },
      )
    )
  )
  expect rig.step() fails :wrong_reading_size
  expect rig.bench.grid.pulse_count == 0
}

expect "{Problem.wrong_picture_size}" == "the picture isn't the same size as the tablet"

test "the driver reports a lost call, and carries on afterward" {
  var rig = Rig("##\n")
  Tablet.read.answer_next(:down)
  expect rig.step() fails :tablet_down
  Tablet.read.answer_next(each(:timed_out, :canceled, :malformed))
  expect rig.step() fails :no_answer
  Tablet.pulse.answer_next(:down)
  expect rig.step() fails :tablet_down
  Tablet.pulse.answer_next(each(:timed_out, :canceled, :malformed))
  expect rig.step() fails :no_answer
  expect rig.settle() == :complete([]) and rig.drawing() == "##\n"
}

test "a stuck pin is reported after three pulses, and the rest is finished" {
  var rig = Rig("###\n")
  rig.jam(at(0, 0))
  expect rig.settle() == :complete([stuck_down(at(0, 0))])
  expect rig.drawing() == ".##\n" and rig.bench.grid.pulse_count == 3
}

test "a pin that moves at the third pulse isn't faulty" {
  var rig = Rig("#\n")
  rig.jam(at(0, 0))
  for _ in 0..2 { _ = rig.step() }
  rig.free(at(0, 0))
  expect rig.settle() == :complete([]) and rig.drawing() == "#\n"
}

test "a fault stays listed from picture to picture, and says whether it misleads" {
  var rig = Rig("..\n")
  rig.bench.grid.push(at(0, 1), true)
  rig.jam(at(0, 1))
  fault = Fault { pin: at(0, 1), is_raised: true, is_misleading: true }
  expect rig.settle() == :complete([fault])

  rig.driver.show(Bitmap.parse(".#\n"))
  expect rig.step() == :complete([Fault { ..fault, is_misleading: false }])
  rig.driver.show(Bitmap.parse("..\n"))
  rig.bench.grid.place_finger(at(0, 1), 0, :light)
  expect rig.step() == :complete([fault])
}

test "a stuck pin isn't judged until the finger on it has gone" {
  var rig = Rig("#\n")
  rig.jam(at(0, 0))
  rig.bench.grid.place_finger(at(0, 0), 0, each(:light, :firm))
  for _ in 0..10 {
    expect rig.settle() == :waiting(1) and rig.driver.faults() == []
  }

  rig.bench.grid.lift_fingers()
  expect rig.settle() == :complete([stuck_down(at(0, 0))]) and rig.bench.grid.pulse_count == 4
}

test "a finger that's only there during the pulses doesn't get a pin declared broken" {
  var rig = Rig("#\n", 1)
  for _ in 0..20 {
    rig.bench.tap = Tap { center: at(0, 0) }
    expect rig.step() is :pulsed(_) and rig.driver.faults() == []
  }
}

test "a touch that was in a lost reading still excuses the pin" {
  var rig = Rig("#\n")
  rig.jam(at(0, 0))
  for _ in 0..3 { _ = rig.step() }
  rig.bench.grid.place_finger(at(0, 0), 0, :firm)
  rig.bench.grid.lift_fingers()
  _ = rig.bench.grid.scan()
  Tablet.read.answer_next(:timed_out)
  expect rig.step() fails :no_answer
  expect rig.step() is :pulsed(_) and rig.driver.faults() == []
}

test "pulses that never arrived aren't held against a pin" {
  var rig = Rig("#\n")
  for _ in 0..5 {
    Tablet.pulse.answer_next(:down)
    expect rig.step() fails :tablet_down
  }

  expect rig.settle() == :complete([]) and rig.drawing() == "#\n"
}

// Six pins with a limit of one, after seven runs of readings that each begin with a lost one.
fn lossy_rig(stuck: [Pin], readings_in_a_row: Int) -> Rig {
  var rig = Rig("######\n", 1)
  for pin in stuck { rig.jam(pin) }
  for _ in 0..7 {
    Tablet.read.answer_next(:down)
    expect rig.step() fails :tablet_down
    for _ in 0..readings_in_a_row { _ = rig.step() }
  }

  expect rig.bench.grid.raised == Bitmap.drawn_by(6, 1, pin => not stuck.has(pin))
  rig
}

test "a stuck pin is found and the rest is finished, though every fifth reading is lost" {
  stuck = at(0, each(0..6))
  var rig = lossy_rig([stuck], 4)
  expect rig.step() == :complete([stuck_down(stuck)])
}

test "any stuck pins are found and the rest is finished, though every seventh reading is lost" {
  stuck = List.filled_by(6, column => at(0, column)).filter(_ => each(false, true))
  var rig = lossy_rig(stuck, 6)
  expect rig.step() == :complete(stuck.map(stuck_down))
}

// They take turns, so none gets three pulses between two losses. NOTES.md allows this.
test "if every fifth reading is lost, several stuck pins are only found once the link recovers" {
  stuck = [at(0, 0), at(0, 2), at(0, 3)]
  var rig = lossy_rig(stuck, 4)
  expect rig.driver.faults() == []
  expect rig.settle() == :complete(stuck.map(stuck_down))
  expect rig.drawing() == ".#..##\n"
}

fn Rig.step_unconfirmed(edit self) {
  @bench.mishap = :unconfirmed_pulse
  expect @step() fails :no_answer
}

test "a pulse that moved its pins but wasn't confirmed isn't sent again" {
  var rig = Rig("###\n", 2)
  rig.step_unconfirmed()
  expect rig.drawing() == "##.\n"
  expect rig.step() is :pulsed(pulse) and pulse.pins() == [at(0, 2)]
  expect rig.step() == :complete([]) and rig.bench.grid.pulse_count == 2
}

test "an unconfirmed pulse neither counts against a stuck pin nor excuses it" {
  var rig = Rig("#\n")
  rig.jam(at(0, 0))
  for _ in 0..2 { _ = rig.step() }
  for _ in 0..5 { rig.step_unconfirmed() }
  expect rig.driver.faults() == []
  expect rig.step() is :pulsed(_)
  expect rig.step() == :complete([stuck_down(at(0, 0))])
}

test "a forgotten fault that's still stuck gets three more pulses, and is listed again" {
  var rig = Rig("#\n")
  rig.jam(at(0, 0))
  _ = rig.settle()
  rig.driver.forget_faults()
  expect rig.settle() == :complete([stuck_down(at(0, 0))]) and rig.bench.grid.pulse_count == 6
}

test "a picture that's wiped flat at each cleaning is raised again each time" {
  var rig = Rig("##\n")
  for _ in 0..5 {
    expect rig.settle() == :complete([]) and rig.drawing() == "##\n"
    for column in 0..2 { rig.bench.grid.push(at(0, column), false) }
    rig.driver.forget_faults()
  }
}

test "a pin that's cleaned just before it would be listed is tried again" {
  var rig = Rig("#\n")
  rig.jam(at(0, 0))
  for _ in 0..3 { _ = rig.step() }
  rig.free(at(0, 0))
  rig.driver.forget_faults()
  expect rig.settle() == :complete([]) and rig.drawing() == "#\n"
}

test "pins that keep slipping down are reported, and don't starve the others" {
  // Raising either of the first two pins shakes the other down.
  var rig = Rig("###\n", 1)
  for column in [0, 1, 0, 2, 1, 0, 1] {
    expect rig.step() is :pulsed(pulse) and pulse.pins() == [at(0, column)]
    if column < 2 { rig.bench.grid.push(at(0, 1 - column), false) }
  }

  expect rig.settle() == :complete([stuck_down(at(0, 0))])
  expect rig.drawing() == ".##\n"
}

test "a faulty pin is back in use once it's seen to move, or the faults are forgotten" {
  var rig = Rig("#\n")
  rig.jam(at(0, 0))
  _ = rig.settle()
  rig.free(at(0, 0))
  expect rig.settle() == :complete([stuck_down(at(0, 0))])

  if each(true, false) { rig.bench.grid.push(at(0, 0), true) } else { rig.driver.forget_faults() }
  expect rig.settle() == :complete([]) and rig.drawing() == "#\n"
}

// The pins of the top row go down with no touch sensed.
fn Rig.knock_down(edit self, columns: [Int]) {
  for column in columns { @bench.grid.push(at(0, column), false) }
}

// Steps, and returns the columns that the pulse selected.
fn Rig.pulsed_columns(edit self) -> List<Int> {
  :pulsed(pulse) = @step() else panic("the step sent no pulse")
  pulse.pins().map(pin => pin.column)
}

test "a finished picture that's knocked flat is raised again each time" {
  var rig = Rig("###\n", 3)
  expect rig.settle() == :complete([])
  for _ in 0..10 {
    rig.knock_down([0, 1, 2])
    expect rig.pulsed_columns() == [0, 1, 2] and rig.drawing() == "###\n"
    expect rig.step() == :complete([])
  }
}

test "pins that are knocked down while the driver waits for a finger are raised again each time" {
  var rig = Rig("###\n", 3)
  rig.bench.grid.place_finger(at(0, 0), 0, :firm)
  expect rig.settle() == :waiting(1)
  for _ in 0..10 {
    rig.knock_down([1, 2])
    expect rig.pulsed_columns() == [1, 2] and rig.drawing() == ".##\n"
    expect rig.step() == :waiting(1) and rig.driver.faults() == []
  }
}

test "a pin that keeps slipping during one drawing is listed" {
  var rig = Rig("#####\n", 1)
  for step, column in [0, 1, 0, 2, 0, 3, 4] {
    expect rig.pulsed_columns() == [column]
    if step + 1 is 2 | 4 | 6 { rig.knock_down([0]) }
  }

  expect rig.step() == :complete([stuck_down(at(0, 0))])
}

test "pins that are held down through three pulses with no touch sensed are listed" {
  var rig = Rig("##\n")
  expect rig.settle() == :complete([])
  for _ in 0..3 {
    rig.knock_down([0, 1])
    expect rig.pulsed_columns() == [0, 1]
  }

  rig.knock_down([0, 1])
  expect rig.step() == :complete([stuck_down(at(0, 0)), stuck_down(at(0, 1))])
}

// The columns of all the pulses so far, whether or not they were confirmed.
fn sent_columns() -> List<Int> {
  Tablet.pulse.calls.flat_map(call => call.args.pulse.pins().map(pin => pin.column))
}

// Four pins with a limit of one, and the nearest is jammed.
fn jammed_rig() -> Rig {
  var rig = Rig("####\n", 1)
  rig.jam(at(0, 0))
  rig
}

test "after a repeat, a pin that hasn't had its turn goes next" {
  var rig = jammed_rig()
  for column in [0, 0, 1, 0, 2, 3] { expect rig.pulsed_columns() == [column] }
  expect rig.step() == :complete([stuck_down(at(0, 0))])
}

test "a stuck pin doesn't hold up the rest when every fourth reading is lost" {
  var rig = jammed_rig()
  for _ in 0..3 {
    for _ in 0..3 { expect rig.step() is :pulsed(_) }
    Tablet.read.answer_next(:down)
    expect rig.step() fails :tablet_down
  }

  expect sent_columns() == [0, 0, 1, 0, 2, 0, 3, 0, 0]
  expect rig.drawing() == ".###\n" and rig.driver.faults() == []
}

test "a stuck pin doesn't hold up the rest when no pulse is confirmed" {
  var rig = jammed_rig()
  for _ in 0..9 { rig.step_unconfirmed() }
  expect sent_columns() == [0, 0, 1, 0, 2, 0, 3, 0, 0]
  expect rig.drawing() == ".###\n" and rig.driver.faults() == []
}

test "a finger that taps during each pulse doesn't hold up the rest" {
  var rig = Rig("####\n", 1)
  for _ in 0..7 {
    rig.bench.tap = Tap { center: at(0, 0) }
    expect rig.step() is :pulsed(_)
  }

  expect sent_columns() == [0, 0, 1, 0, 2, 0, 3]
  expect rig.pulsed_columns() == [0]
  expect rig.step() == :complete([]) and rig.drawing() == "####\n"
}

test "a touch, a lost reading, a new picture and a cleaning neither end a round nor undo a repeat" {
  var rig = jammed_rig()
  for _ in 0..2 { _ = rig.step() }
  match each(0..4) {
    0 => {
      rig.bench.grid.place_finger(at(0, 0), 0, :light)
      rig.bench.grid.lift_fingers()
    }
    1 => {
      Tablet.read.answer_next(:down)
      expect rig.step() fails :tablet_down
    }
    2 => rig.driver.show(Bitmap.parse("###.\n"))
    else => rig.driver.forget_faults()
  }

  for column in [1, 0, 2] { expect rig.pulsed_columns() == [column] }
}

test "a pin keeps its turn when a new picture, sheet or view wants it the other way" {
  var rig = jammed_rig()
  for column in [0, 0, 1, 0] { expect rig.pulsed_columns() == [column] }
  match each(0..3) {
    0 => rig.driver.show(Bitmap.parse("#.##\n"))
    1 => rig.driver.open(Bitmap.parse("#...#.#.\n"))
    else => {
      rig.driver.open(Bitmap.parse("##.####.\n"))
      rig.driver.zoom(1)
      _ = rig.driver.pan(0, 1)
    }
  }

  expect rig.driver.picture.drawing() == "#.##\n"

  // The last pulse was a repeat, so column 1 has to wait for one more, though it's nearer.
  expect rig.pulsed_columns() == [2]
  expect rig.step() == :pulsed(Pulse { direction: :lower, rows: [1], columns: [0b0010] })
}

test "the pulse after a repeat fills its spare budget from any due pins" {
  // The first two pulses take columns 0 and 1. The third starts from column 2.
  var rig = Rig("####\n", 2)
  for column in 0..2 { rig.jam(at(0, column)) }
  for _ in 0..2 { expect rig.pulsed_columns() == [0, 1] }
  expect rig.pulsed_columns() == [1, 2]
}

test "a pin that blinks at the hand doesn't hold up the rest" {
  var rig = Rig("####\n", 1)
  for step, column in [0, 0, 1, 2, 0, 3] {
    rig.driver.show(Bitmap.parse(if step % 2 == 0 { "####\n" } else { ".###\n" }))
    expect rig.pulsed_columns() == [column]
  }

  rig.driver.show(Bitmap.parse("####\n"))
  expect rig.step() == :complete([])
  rig.driver.show(Bitmap.parse(".###\n"))
  expect rig.step() == :pulsed(Pulse { direction: :lower, rows: [1], columns: [0b0001] })
}

test "the unfinished pins go by the last reading that arrived, and the present picture" {
  var rig = small_tablet()
  wanted = [at(0, 0), at(0, 1), at(1, 3)]
  expect rig.driver.unfinished_pins() == wanted and Tablet.read never called
  expect rig.pulsed_columns() == [0, 1] and rig.driver.unfinished_pins() == wanted
  Tablet.read.answer_next(:down)
  expect rig.step() fails :tablet_down
  expect rig.driver.unfinished_pins() == wanted
  expect rig.pulsed_columns() == [3] and rig.driver.unfinished_pins() == [at(1, 3)]
  expect rig.step() == :complete([]) and rig.driver.unfinished_pins() == []

  rig.driver.show(Bitmap.parse("#...\n#...\n"))
  expect rig.driver.unfinished_pins() == [at(0, 1), at(1, 0), at(1, 3)]
}

test "a picture takes no more pulses than sending it a row at a time" (seed: Int) {
  var rng = random.new(seed)
  pin_limit = [3, 16, 200][rng.below(3)]
  percent = [5, 50, 95][rng.below(3)]
  before = Bitmap.drawn_by(70, 8, _ => rng.below(100) < 30)
  picture = Bitmap.drawn_by(70, 8, _ => rng.below(100) < percent)
  var rig = Rig.showing(picture, pin_limit), row_by_row = 0
  for row in all_pins(picture).chunks(70) {
    for pin in row { rig.bench.grid.push(pin, before.has(pin)) }
    row_by_row += row.count(pin => picture.has(pin) and not before.has(pin)).ceil_div(pin_limit)
    row_by_row += row.count(pin => before.has(pin) and not picture.has(pin)).ceil_div(pin_limit)
  }

  rig.bench.grid.place_finger(at(rng.below(8), rng.below(70)), 1, :light)
  _ = rig.settle()
  expect rig.bench.grid.raised == picture and rig.bench.grid.pulse_count <= row_by_row
}

test "a full-size tablet is finished around two hands and scattered stuck pins" {
  picture = Bitmap.drawn_by(120, 60, pin => pin.row % 5 == 0 or pin.row == pin.column / 2)
  var rig = Rig.showing(picture, 24)
  jammed = [at(0, 0), at(10, 63), at(10, 64), at(59, 119)]
  for pin in jammed { rig.jam(pin) }
  for column in [30, 90] { rig.bench.grid.place_finger(at(41, column), 2, :firm) }

  // Each finger covers three pins of row 40.
  expect rig.settle() == :waiting(6)
  rig.bench.grid.lift_fingers()
  expect rig.settle() == :complete(jammed.map(stuck_down))
  expect rig.bench.grid.raised
    == Bitmap.drawn_by(120, 60, pin => picture.has(pin) and not jammed.has(pin))
}
