// Draws graph paper on a full-size tablet, through the troubles of a real lesson.
import /bitmap { Bitmap, Pin }
import /tablet { Tablet }
import ./support/pins { all_pins, pins_in }
import ./support/rig { Rig }

fn graph_paper() -> Rig {
  Rig.showing(Bitmap.drawn_by(120, 60, pin => pin.row % 5 == 0 or pin.column % 5 == 0), 24)
}

test "graph paper is drawn again each time that a book flattens it" {
  var rig = graph_paper()
  for _ in 0..5 {
    for _ in 0..108 { expect rig.step() is :pulsed(_) }
    expect rig.step() == :complete([]) and rig.bench.grid.raised == rig.driver.picture
    for pin in all_pins(rig.driver.picture) { rig.bench.grid.push(pin, false) }
  }
}

test "graph paper appears while a firm finger strokes a line" {
  var rig = graph_paper(), stroked = Bitmap(120, 60)
  for step in 0..220 {
    rig.bench.grid.lift_fingers()
    rig.bench.grid.place_finger(Pin { row: 30, column: 40 - (step % 40 - 20).abs() }, 2, :firm)
    stroked = Bitmap.drawn_by(120, 60, pin => stroked.has(pin) or rig.bench.grid.touching.has(pin))
    _ = rig.step()
  }

  expect rig.count_down_except(pin => stroked.has(pin)) == 0 and rig.driver.faults() == []
}

test "graph paper appears though the top left pin is stuck and every fourth reading is lost" {
  var rig = graph_paper()
  stuck = Pin { row: 0, column: 0 }
  rig.jam(stuck)

  // That's 225 pulses, and at most every second one goes back to the stuck pin.
  for _ in 0..75 {
    for _ in 0..3 { expect rig.step() is :pulsed(_) }
    Tablet.read.answer_next(:down)
    expect rig.step() fails :tablet_down
  }

  expect rig.count_down_except(pin => pin == stuck) == 0 and rig.driver.faults() == []
}

test "graph paper appears while a cursor blinks under the finger" {
  var rig = graph_paper()
  (paper, cursor) = (rig.driver.picture, Pin { row: 31, column: 31 })
  with_cursor = Bitmap.drawn_by(120, 60, pin => paper.has(pin) or pin == cursor)
  rig.bench.grid.place_finger(cursor, 2, :light)
  for step in 1..=220 {
    rig.driver.show(if step % 2 == 1 { with_cursor } else { paper })
    _ = rig.step()
  }

  expect rig.count_down_except(_ => false) == 0 and rig.driver.faults() == []
}

test "a jammed pin that a finger keeps stroking is unfinished, and isn't declared broken" {
  var rig = graph_paper()
  gap = Pin { row: 30, column: 31 }
  rig.jam(gap)
  for step in 0..300 {
    rig.bench.grid.lift_fingers()
    rig.bench.grid.place_finger(Pin { row: 30, column: 36 - (step % 20 - 10).abs() }, 3, :light)
    _ = rig.step()
  }

  expect rig.driver.faults() == [] and rig.driver.suspect_pins() == []
  expect rig.driver.unfinished_pins() == [gap]
}

// How many of the picture's pins are still down, apart from those that have an excuse.
fn Rig.count_down_except(self, is_excused: fn(Pin) -> Bool) -> Int {
  pins_in(@driver.picture).count(pin => not @bench.grid.raised.has(pin) and not is_excused(pin))
}
