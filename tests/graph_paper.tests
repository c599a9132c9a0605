// Draws graph paper on a full-size tablet, through the troubles of a real lesson.
import ../bitmap { Bitmap, Pin }
import ../pingraph { Driver, Progress }
import ../simulator { Simulator }
import ../tablet { Tablet }

type Lesson { driver: Driver, grid: Simulator }

fn Lesson.new() -> Lesson {
  paper = Bitmap.drawn_by(120, 60, pin => pin.row % 5 == 0 or pin.column % 5 == 0)
  Lesson { driver: Driver(paper, 24), grid: Simulator(120, 60, 24) }
}

fn Lesson.step(edit self) -> Progress {
  with Tablet = edit @grid { @driver.step() }
}

test "graph paper is drawn again each time that a book flattens it" {
  var lesson = Lesson()
  for _ in 0..5 {
    for _ in 0..108 { expect lesson.step() is :pulsed(_) }
    expect lesson.step() == :complete([]) and lesson.grid.raised == lesson.driver.picture
    for row in 0..60 {
      for column in 0..120 { lesson.grid.push(Pin { row, column }, false) }
    }
  }
}

test "graph paper appears while a firm finger strokes a line" {
  var lesson = Lesson(), stroked = Bitmap(120, 60)
  for step in 0..220 {
    lesson.grid.lift_fingers()
    lesson.grid.place_finger(Pin { row: 30, column: 40 - (step % 40 - 20).abs() }, 2, :firm)
    stroked = Bitmap.drawn_by(120, 60, pin => stroked.has(pin) or lesson.grid.touching.has(pin))
    _ = lesson.step()
  }

  expect lesson.count_down_except(pin => stroked.has(pin)) == 0 and lesson.driver.faults() == []
}

test "graph paper appears though the top left pin is stuck and every fourth reading is lost" {
  var lesson = Lesson()
  stuck = Pin { row: 0, column: 0 }
  lesson.grid.set_jammed(stuck, true)

  // That's 225 pulses, and at most every second one goes back to the stuck pin.
  for _ in 0..75 {
    for _ in 0..3 { expect lesson.step() is :pulsed(_) }
    Tablet.read.answer_next(:down)
    expect lesson.step() fails :tablet_down
  }

  expect lesson.count_down_except(pin => pin == stuck) == 0 and lesson.driver.faults() == []
}

test "graph paper appears while a cursor blinks under the finger" {
  var lesson = Lesson()
  (paper, cursor) = (lesson.driver.picture, Pin { row: 31, column: 31 })
  with_cursor = Bitmap.drawn_by(120, 60, pin => paper.has(pin) or pin == cursor)
  lesson.grid.place_finger(cursor, 2, :light)
  for step in 1..=220 {
    lesson.driver.show(if step % 2 == 1 { with_cursor } else { paper })
    _ = lesson.step()
  }

  expect lesson.count_down_except(_ => false) == 0 and lesson.driver.faults() == []
}

test "a jammed pin that a finger keeps stroking is unfinished, and isn't declared broken" {
  var lesson = Lesson()
  gap = Pin { row: 30, column: 31 }
  lesson.grid.set_jammed(gap, true)
  for step in 0..300 {
    lesson.grid.lift_fingers()
    lesson.grid.place_finger(Pin { row: 30, column: 36 - (step % 20 - 10).abs() }, 3, :light)
    _ = lesson.step()
  }

  expect lesson.driver.faults() == [] and lesson.driver.suspect_pins() == []
  expect lesson.driver.unfinished_pins() == [gap]
}

// How many of the picture's pins are still down, apart from those that have an excuse.
fn Lesson.count_down_except(self, is_excused: fn(Pin) -> Bool) -> Int {
  down = Bitmap.drawn_by(120, 60, pin => {
    @driver.picture.has(pin) and not @grid.raised.has(pin) and not is_excused(pin)
  })

  down.words.sum(word => word.count_ones())
}
