// Draws graph paper on a full-size tablet, through the troubles of a real lesson.
import ../bitmap { Bitmap, Pin }
import ../pingraph { Driver, Progress }
import ../simulator { Simulator }
import ../tablet { Tablet }

type Lesson { driver: Driver, grid: Simulator }

fn Lesson.new() -> Lesson {
  paper = Bitmap.drawn_by(120, 60, pin => pin.row % 5 == 0 or pin.column % 5 == 0)
  Lesson { driver: Driver(paper, 24), grid: Simulator(120, 60, 24) }
}

fn Lesson.step(edit self) -> Progress {
  with Tablet = edit @grid { @driver.step() }
}

test "graph paper is drawn again each time that a book flattens it" {
  var lesson = Lesson()
  for _ in 0..5 {
    for _ in 0..108 { expect lesson.step() is :pulsed(_) }
    expect lesson.step() == :complete([]) and lesson.grid.raised == lesson.driver.picture
    for row in 0..60 {
      for column in 0..120 { lesson.grid.push(Pin { row, column }, false) }
    }
  }
}
