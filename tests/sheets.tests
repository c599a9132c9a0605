// Opens sheets that are larger than the tablet, and moves around them as a reader would.
import ../bitmap { Bitmap, Pin }
import ../pingraph { Driver, Fault, Progress, ZoomRefusal }
import ../simulator { Pressure, Simulator }
import ../tablet { Direction, Tablet }
import ../view { Pan, View }

type Desk {
  driver: Driver,
  grid: Simulator,
  // The pulses of the last settle.
  pulses: List<(Direction, List<Pin>)> = [],
}

fn Desk.new(width: Size, height: Size, pin_limit: Int) -> Desk {
  grid = Simulator(width, height, pin_limit)
  Desk { driver: Driver(Bitmap(width, height), pin_limit), grid }
}

fn Desk.settle(edit self) -> Progress {
  @pulses = []
  for _ in 0..1000 {
    progress = with Tablet = edit @grid { @driver.step() }
    :pulsed(pulse) = progress else return progress
    @pulses.push((pulse.direction, pulse.pins()))
  }

  panic("the driver never stopped pulsing")
}

// Moves the hand to just these pins, and settles.
fn Desk.touch(edit self, pins: [Pin], pressure: Pressure = :light) {
  @grid.lift_fingers()
  for pin in pins { @grid.place_finger(pin, 0, pressure) }
  _ = @settle()
}

// The pins that are up once the driver has completed, with no faults.
fn Desk.settled_pins(edit self) -> List<Pin> {
  expect @settle() == :complete([])
  raised = @grid.raised
  pins = List.filled_by(raised.width * raised.height, n => at(n / raised.width, n % raised.width))
  pins.filter(pin => raised.has(pin))
}

fn at(row: Int, column: Int) -> Pin { Pin { row, column } }

fn view_at(scale: Int, row: Int, column: Int) -> View { View { scale, corner: at(row, column) } }

fn moved(rows: Int, columns: Int) -> Pan { Pan { rows, columns } }

fn sheet_of(width: Size, height: Size, dots: [Pin]) -> Bitmap {
  var sheet = Bitmap(width, height)
  for dot in dots { sheet.set(dot, true) }
  sheet
}

fn three_dots() -> Bitmap { sheet_of(10, 5, [at(0, 0), at(2, 4), at(4, 9)]) }

// A tablet 4 wide and 2 high, which shows the overview of the three dots.
fn start() -> Desk {
  var desk = Desk(4, 2, 4)
  desk.driver.open(three_dots())
  _ = desk.settle()
  desk
}

test "a sheet of another size opens at its overview" {
  var desk = start()
  expect desk.driver.view == view_at(3, 0, 0) and desk.driver.overview_scale() == 3
  expect desk.settled_pins() == [at(0, 0), at(0, 1), at(1, 3)]

  desk.driver.open(Bitmap.parse("##\n"))
  expect desk.driver.view == view_at(1, 0, 0)
  expect desk.settle() == :complete([]) and desk.pulses == [(:lower, [at(1, 3)])]

  desk.driver.open(Bitmap(each(0, 10), 0))
  expect desk.driver.view == view_at(1, 0, 0) and desk.driver.spot() is none
  expect desk.settled_pins() == []
}

test "the overview's scale is the smallest that fits, or 1 if the sheet or the tablet is empty" {
  for (width, height, scale) in [(8, 4, 2), (9, 4, 3), (8, 5, 3), (1, 99, 50), (0, 99, 1)] {
    var desk = Desk(4, 2, 4)
    desk.driver.open(Bitmap(width, height))
    expect desk.driver.overview_scale() == scale
  }

  (width, height) = each((0, 0), (0, 2), (4, 0))
  var desk = Desk(width, height, 4)
  desk.driver.open(three_dots())
  expect desk.driver.view == view_at(1, 0, 0) and desk.driver.spot() is none
  expect desk.settled_pins() == []
}

test "a lone dot raises just the pin that covers it, on either side of a word's edge" {
  dot = at(each(0, 49, 50, 99), each(0, 49, 50, 63, 64, 127, 128, 199))
  var desk = Desk(4, 2, 4)
  desk.driver.open(sheet_of(200, 100, [dot]))
  expect desk.settled_pins() == [at(dot.row / 50, dot.column / 50)]
}

test "a picture still has to be the tablet's size, and becomes the sheet" {
  var desk = start()
  expect desk.driver.show(three_dots()) fails :wrong_picture_size
  expect desk.driver.view == view_at(3, 0, 0) and desk.driver.sheet == three_dots()

  picture = Bitmap.parse("...#\n#...\n")
  desk.driver.show(picture)
  for driver in [desk.driver, Driver(picture, 4)] {
    expect driver.sheet == picture and driver.picture == picture
    expect driver.view == view_at(1, 0, 0) and driver.overview_scale() == 1
  }
}

test "the spot is the first raised dot in the sheet's reading order, and not in the pins'" {
  var desk = Desk(4, 2, 4)
  desk.driver.open(sheet_of(12, 6, [at(0, 4), at(2, 0), at(1, 8), at(1, 7), at(3, 0)]))
  desk.touch([at(0, 0), at(0, 2), at(1, 0)])
  expect desk.driver.spot() == at(1, 7)
}

test "with no raised dot under the hand, the spot is the first dot of the sheet that's under it" {
  var desk = start()
  desk.touch([at(0, 2), at(1, 0)])
  expect desk.driver.spot() == at(0, 6)
  desk.touch([at(0, 2), at(1, 3)])
  expect desk.driver.spot() == at(4, 9)

  desk.driver.open(Bitmap.parse("##\n"))
  expect desk.driver.spot() is none
}

test "the spot is under the top left pin at first, and then where a step last felt the hand" {
  var desk = start()
  desk.grid.place_finger(at(0, 1), 0, :light)
  expect desk.driver.spot() == at(0, 0)
  _ = desk.settle()
  expect desk.driver.spot() == at(2, 4)
  desk.touch([])
  expect desk.driver.spot() == at(2, 4)
}

test "a zoom keeps the spot under its pin, and moves only the pins that differ" {
  var desk = start()
  desk.touch([at(0, 1), at(0, 2)])
  expect desk.driver.spot() == at(2, 4)
  for scale in [0, 4, Int.min_value(), Int.max_value()] {
    expect desk.driver.zoom(scale) fails :bad_scale(3)
  }

  desk.driver.zoom(3)
  expect desk.driver.view == view_at(3, 0, 0)
  desk.driver.zoom(1)
  expect desk.driver.view == view_at(1, 2, 3)
  expect desk.settled_pins() == [at(0, 1)]
  expect desk.pulses == [(:lower, [at(0, 0)]), (:lower, [at(1, 3)])]

  desk.driver.show_overview()
  expect desk.driver.view == view_at(3, 0, 0)
  expect desk.settled_pins() == [at(0, 0), at(0, 1), at(1, 3)]
}

test "with no spot, even a zoom to the present scale is refused" {
  var desk = start()
  desk.touch([at(1, 3)])
  desk.driver.open(Bitmap(12, 1))
  expect desk.driver.zoom(each(1, 3)) fails :no_spot
  expect desk.driver.zoom(4) fails :bad_scale(3)
  expect desk.driver.view == view_at(3, 0, 0)
}

expect "{ZoomRefusal.bad_scale(3)}" == "the scale has to be from 1 to 3"
expect "{ZoomRefusal.no_spot}" == "the hand isn't on the sheet"

test "a pin that a finger blocks still waits for it after a zoom" {
  var desk = start()
  desk.touch([at(0, 1)], :firm)
  expect desk.pulses == [(:raise, [at(0, 1)])] and desk.settle() == :waiting(1)

  desk.driver.zoom(1)
  expect desk.driver.view == view_at(1, 2, 3) and desk.settle() == :waiting(1)
  expect desk.pulses == [(:lower, [at(0, 0)]), (:lower, [at(1, 3)])]

  desk.grid.lift_fingers()
  expect desk.settle() == :complete([]) and desk.pulses == [(:raise, [at(0, 1)])]
}

test "thin lines show on a full-size tablet, and a zoom stays on the line at the finger" {
  var desk = Desk(120, 60, 24)
  desk.driver.open(Bitmap.drawn_by(400, 400, dot => dot.row == 201 or dot.row == dot.column))
  expect desk.driver.view.scale == 7 and desk.settled_pins().size == 115

  desk.grid.place_finger(at(50, 50), 2, :light)
  _ = desk.settle()
  expect desk.driver.spot() == at(343, 343)
  desk.driver.zoom(4)
  expect desk.driver.view == view_at(4, 147, 147)
  pins = desk.settled_pins()
  expect pins.size == 123 and pins.has(at(49, 49))
}

// The next two are the limits that README.md gives for zooming.
fn diagonal() -> Desk {
  var desk = Desk(120, 60, 24)
  desk.driver.open(Bitmap.drawn_by(400, 400, dot => dot.row == dot.column))
  desk
}

test "the spot may be under the other hand, or at the start of a stroke that was lifted" {
  var desk = diagonal()
  desk.touch([at(50, 50), at(5, 5)])
  expect desk.driver.spot() == at(35, 35)

  desk.touch([])
  for line in 10..=50 {
    desk.grid.place_finger(at(line, line), 0, :light)
    desk.grid.lift_fingers()
  }

  _ = desk.settle()
  expect desk.driver.spot() == at(70, 70)
}

test "zooming out to the overview's scale may leave part of the sheet out of view" {
  var desk = diagonal()
  desk.driver.zoom(1)
  desk.touch([at(55, 55)])
  desk.driver.zoom(desk.driver.overview_scale())
  expect desk.driver.view == view_at(7, -330, -330) and desk.settled_pins().size == 13
  desk.driver.show_overview()
  expect desk.settled_pins().size == 58
}

// The start, zoomed all the way in on the middle dot.
fn zoomed_in() -> Desk {
  var desk = start()
  desk.touch([at(0, 1), at(0, 2)])
  desk.driver.zoom(1)
  _ = desk.settle()
  desk
}

test "a pan of any size stops at the sheet's edges, and says how far it moved" {
  var desk = zoomed_in()
  far = each(100, Int.max_value())
  expect desk.driver.pan(far, far) == moved(1, 3) and desk.driver.view == view_at(1, 3, 6)
  expect desk.settled_pins() == [at(1, 3)]
  expect desk.driver.pan(far, far) == moved(0, 0)
  expect desk.driver.pan(Int.min_value(), Int.min_value()) == moved(-3, -6)
  expect desk.settled_pins() == [at(0, 0)]
}

test "a view may hang over the sheet's edges, and a pan takes it no further out" {
  var desk = zoomed_in()
  _ = desk.driver.pan(Int.min_value(), Int.min_value())
  desk.touch([at(1, 2)])
  expect desk.driver.spot() == at(1, 2)
  desk.driver.zoom(2)
  expect desk.driver.view == view_at(2, -1, -2) and desk.settled_pins() == [at(0, 1), at(1, 3)]
  expect desk.driver.pan(-1, -1) == moved(0, 0)

  desk.touch([at(0, 0)])
  expect desk.driver.spot() is none
  expect desk.driver.zoom(1) fails :no_spot
  expect desk.driver.pan(9, 9) == moved(1, 2) and desk.driver.view == view_at(2, 1, 2)
  desk.driver.show_overview()
  expect desk.driver.view == view_at(3, 0, 0)
}

test "rows and columns pan separately, even on an empty sheet or tablet" {
  var desk = Desk(4, 2, 4), no_columns = Desk(0, 2, 4)
  desk.driver.open(Bitmap(10, 0))
  expect desk.driver.pan(99, 99) == moved(0, 6)
  no_columns.driver.open(three_dots())
  expect no_columns.driver.pan(99, 99) == moved(3, 10)
}

test "a fault stays with its pin, and whether it misleads follows the view at once" {
  var desk = Desk(4, 2, 4)
  desk.grid.set_jammed(at(0, 1), true)
  desk.driver.open(three_dots())
  fault = Fault { pin: at(0, 1), is_raised: false, is_misleading: true }
  expect desk.settle() == :complete([fault]) and desk.driver.spot() == at(0, 0)

  desk.driver.zoom(1)
  harmless = Fault { ..fault, is_misleading: false }
  expect desk.driver.faults() == [harmless]
  expect desk.settle() == :complete([harmless]) and desk.pulses == [(:lower, [at(1, 3)])]

  _ = desk.driver.pan(2, 3)
  expect desk.driver.faults() == [fault]
  expect desk.settle() == :complete([fault]) and desk.pulses == [(:lower, [at(0, 0)])]
}

test "a sheet of the same size as the last keeps the view" {
  var desk = start()
  desk.driver.zoom(1)
  _ = desk.driver.pan(2, 3)
  dots = [at(2, 4), at(3, 3)]
  desk.driver.open(sheet_of(10, 5, dots))
  expect desk.driver.view == view_at(1, 2, 3) and desk.settled_pins() == [at(0, 1), at(1, 0)]

  expect desk.driver.show(sheet_of(10, 5, dots)) fails :wrong_picture_size
  expect desk.driver.view == view_at(1, 2, 3) and desk.settled_pins() == [at(0, 1), at(1, 0)]

  desk.driver.open(sheet_of(8, 4, dots))
  expect desk.driver.view == view_at(2, 0, 0) and desk.settled_pins() == [at(1, 1), at(1, 2)]
  desk.driver.show(Bitmap(4, 2))
  expect desk.driver.view.scale == 1 and desk.driver.overview_scale() == 1
}
