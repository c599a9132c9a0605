// Opens sheets that are larger than the tablet, and moves around them as a reader would (rules 9 to
// 11 of NOTES.md).
import /bitmap { Bitmap, Pin }
import /pingraph { Driver, Fault, ZoomRefusal }
import /simulator { Pressure }
import /view { Pan, View }
import ./support/pins { at, pins_in }
import ./support/rig { Rig, small_tablet, stuck_down }

// A flat tablet with a blank picture.
fn blank(width: Size, height: Size, pin_limit: Int) -> Rig {
  Rig.showing(Bitmap(width, height), pin_limit)
}

// Moves the hand to just these pins, and settles.
fn Rig.touch(edit self, pins: [Pin], pressure: Pressure = :light) {
  @bench.grid.lift_fingers()
  for pin in pins { @bench.grid.place_finger(pin, 0, pressure) }
  _ = @settle()
}

// The pins that are up once the driver has completed, with no faults.
fn Rig.settled_pins(edit self) -> List<Pin> {
  expect @settle() == :complete([])
  pins_in(@bench.grid.raised)
}

fn view_at(scale: Int, row: Int, column: Int) -> View { View { scale, corner: at(row, column) } }

fn moved(rows: Int, columns: Int) -> Pan { Pan { rows, columns } }

fn sheet_of(width: Size, height: Size, dots: [Pin]) -> Bitmap {
  var sheet = Bitmap(width, height)
  for dot in dots { sheet.set(dot, true) }
  sheet
}

fn three_dots() -> Bitmap { sheet_of(10, 5, [at(0, 0), at(2, 4), at(4, 9)]) }

// A tablet 4 wide and 2 high, which shows the overview of the three dots.
fn start() -> Rig {
  var rig = blank(4, 2, 4)
  rig.driver.open(three_dots())
  _ = rig.settle()
  rig
}

test "a sheet of another size opens at its overview" {
  var rig = start()
  expect rig.driver.view == view_at(3, 0, 0) and rig.driver.overview_scale() == 3
  expect rig.settled_pins() == [at(0, 0), at(0, 1), at(1, 3)]

  rig.driver.open(Bitmap.parse("##\n"))
  expect rig.driver.view == view_at(1, 0, 0)
  expect rig.settle() == :complete([]) and rig.pulses == [(:lower, [at(1, 3)])]

  rig.driver.open(Bitmap(each(0, 10), 0))
  expect rig.driver.view == view_at(1, 0, 0) and rig.driver.spot() is none
  expect rig.settled_pins() == []
}

test "the overview's scale is the smallest that fits, or 1 if the sheet or the tablet is empty" {
  for (width, height, scale) in [(8, 4, 2), (9, 4, 3), (8, 5, 3), (1, 99, 50), (0, 99, 1)] {
    var rig = blank(4, 2, 4)
    rig.driver.open(Bitmap(width, height))
    expect rig.driver.overview_scale() == scale
  }

  (width, height) = each((0, 0), (0, 2), (4, 0))
  var rig = blank(width, height, 4)
  rig.driver.open(three_dots())
  expect rig.driver.view == view_at(1, 0, 0) and rig.driver.spot() is none
  expect rig.settled_pins() == []
}

test "a lone dot raises just the pin that covers it, on either side of a word's edge" {
  dot = at(each(0, 49, 50, 99), each(0, 49, 50, 63, 64, 127, 128, 199))
  var rig = blank(4, 2, 4)
  rig.driver.open(sheet_of(200, 100, [dot]))
  expect rig.settled_pins() == [at(dot.row / 50, dot.column / 50)]
}

test "a picture still has to be the tablet's size, and becomes the sheet" {
  var rig = start()
  expect rig.driver.show(three_dots()) fails :wrong_picture_size
  expect rig.driver.view == view_at(3, 0, 0) and rig.driver.sheet == three_dots()

  picture = Bitmap.parse("...#\n#...\n")
  rig.driver.show(picture)
  for driver in [rig.driver, Driver(picture, 4)] {
    expect driver.sheet == picture and driver.picture == picture
    expect driver.view == view_at(1, 0, 0) and driver.overview_scale() == 1
  }
}

test "the spot is the first raised dot in the sheet's reading order, and not in the pins'" {
  var rig = blank(4, 2, 4)
  rig.driver.open(sheet_of(12, 6, [at(0, 4), at(2, 0), at(1, 8), at(1, 7), at(3, 0)]))
  rig.touch([at(0, 0), at(0, 2), at(1, 0)])
  expect rig.driver.spot() == at(1, 7)
}

test "with no raised dot under the hand, the spot is the first dot of the sheet that's under it" {
  var rig = start()
  rig.touch([at(0, 2), at(1, 0)])
  expect rig.driver.spot() == at(0, 6)
  rig.touch([at(0, 2), at(1, 3)])
  expect rig.driver.spot() == at(4, 9)

  rig.driver.open(Bitmap.parse("##\n"))
  expect rig.driver.spot() is none
}

test "the spot is under the top left pin at first, and then where a step last felt the hand" {
  var rig = start()
  rig.bench.grid.place_finger(at(0, 1), 0, :light)
  expect rig.driver.spot() == at(0, 0)
  _ = rig.settle()
  expect rig.driver.spot() == at(2, 4)
  rig.touch([])
  expect rig.driver.spot() == at(2, 4)
}

test "a zoom keeps the spot under its pin, and moves only the pins that differ" {
  var rig = start()
  rig.touch([at(0, 1), at(0, 2)])
  expect rig.driver.spot() == at(2, 4)
  for scale in [0, 4, Int.min_value(), Int.max_value()] {
    expect rig.driver.zoom(scale) fails :bad_scale(3)
  }

  rig.driver.zoom(3)
  expect rig.driver.view == view_at(3, 0, 0)
  rig.driver.zoom(1)
  expect rig.driver.view == view_at(1, 2, 3)
  expect rig.settled_pins() == [at(0, 1)]
  expect rig.pulses == [(:lower, [at(0, 0)]), (:lower, [at(1, 3)])]

  rig.driver.show_overview()
  expect rig.driver.view == view_at(3, 0, 0)
  expect rig.settled_pins() == [at(0, 0), at(0, 1), at(1, 3)]
}

test "with no spot, even a zoom to the present scale is refused" {
  var rig = start()
  rig.touch([at(1, 3)])
  rig.driver.open(Bitmap(12, 1))
  expect rig.driver.zoom(each(1, 3)) fails :no_spot
  expect rig.driver.zoom(4) fails :bad_scale(3)
  expect rig.driver.view == view_at(3, 0, 0)
}

expect "{ZoomRefusal.bad_scale(3)}" == "the scale has to be from 1 to 3"
expect "{ZoomRefusal.no_spot}" == "the hand isn't on the sheet"

test "a pin that a finger blocks still waits for it after a zoom" {
  var rig = start()
  rig.touch([at(0, 1)], :firm)
  expect rig.pulses == [(:raise, [at(0, 1)])] and rig.settle() == :waiting(1)

  rig.driver.zoom(1)
  expect rig.driver.view == view_at(1, 2, 3) and rig.settle() == :waiting(1)
  expect rig.pulses == [(:lower, [at(0, 0)]), (:lower, [at(1, 3)])]

  rig.bench.grid.lift_fingers()
  expect rig.settle() == :complete([]) and rig.pulses == [(:raise, [at(0, 1)])]
}

test "thin lines show on a full-size tablet, and a zoom stays on the line at the finger" {
  var rig = blank(120, 60, 24)
  rig.driver.open(Bitmap.drawn_by(400, 400, dot => dot.row == 201 or dot.row == dot.column))
  expect rig.driver.view.scale == 7 and rig.settled_pins().size == 115

  rig.bench.grid.place_finger(at(50, 50), 2, :light)
  _ = rig.settle()
  expect rig.driver.spot() == at(343, 343)
  rig.driver.zoom(4)
  expect rig.driver.view == view_at(4, 147, 147)
  pins = rig.settled_pins()
  expect pins.size == 123 and pins.has(at(49, 49))
}

// The next two are the limits that README.md gives for zooming.
fn diagonal() -> Rig {
  var rig = blank(120, 60, 24)
  rig.driver.open(Bitmap.drawn_by(400, 400, dot => dot.row == dot.column))
  rig
}

test "the spot may be under the other hand, or at the start of a stroke that was lifted" {
  var rig = diagonal()
  rig.touch([at(50, 50), at(5, 5)])
  expect rig.driver.spot() == at(35, 35)

  rig.touch([])
  for line in 10..=50 {
    rig.bench.grid.place_finger(at(line, line), 0, :light)
    rig.bench.grid.lift_fingers()
  }

  _ = rig.settle()
  expect rig.driver.spot() == at(70, 70)
}

test "zooming out to the overview's scale may leave part of the sheet out of view" {
  var rig = diagonal()
  rig.driver.zoom(1)
  rig.touch([at(55, 55)])
  rig.driver.zoom(rig.driver.overview_scale())
  expect rig.driver.view == view_at(7, -330, -330) and rig.settled_pins().size == 13
  rig.driver.show_overview()
  expect rig.settled_pins().size == 58
}

// The start, zoomed all the way in on the middle dot.
fn zoomed_in() -> Rig {
  var rig = start()
  rig.touch([at(0, 1), at(0, 2)])
  rig.driver.zoom(1)
  _ = rig.settle()
  rig
}

test "a pan of any size stops at the sheet's edges, and says how far it moved" {
  var rig = zoomed_in()
  far = each(100, Int.max_value())
  expect rig.driver.pan(far, far) == moved(1, 3) and rig.driver.view == view_at(1, 3, 6)
  expect rig.settled_pins() == [at(1, 3)]
  expect rig.driver.pan(far, far) == moved(0, 0)
  expect rig.driver.pan(Int.min_value(), Int.min_value()) == moved(-3, -6)
  expect rig.settled_pins() == [at(0, 0)]
}

test "a view may hang over the sheet's edges, and a pan takes it no further out" {
  var rig = zoomed_in()
  _ = rig.driver.pan(Int.min_value(), Int.min_value())
  rig.touch([at(1, 2)])
  expect rig.driver.spot() == at(1, 2)
  rig.driver.zoom(2)
  expect rig.driver.view == view_at(2, -1, -2) and rig.settled_pins() == [at(0, 1), at(1, 3)]
  expect rig.driver.pan(-1, -1) == moved(0, 0)

  rig.touch([at(0, 0)])
  expect rig.driver.spot() is none
  expect rig.driver.zoom(1) fails :no_spot
  expect rig.driver.pan(9, 9) == moved(1, 2) and rig.driver.view == view_at(2, 1, 2)
  rig.driver.show_overview()
  expect rig.driver.view == view_at(3, 0, 0)
}

test "rows and columns pan separately, even on an empty sheet or tablet" {
  var rig = blank(4, 2, 4), no_columns = blank(0, 2, 4)
  rig.driver.open(Bitmap(10, 0))
  expect rig.driver.pan(99, 99) == moved(0, 6)
  no_columns.driver.open(three_dots())
  expect no_columns.driver.pan(99, 99) == moved(3, 10)
}

test "a fault stays with its pin, and whether it misleads follows the view at once" {
  var rig = blank(4, 2, 4)
  rig.jam(at(0, 1))
  rig.driver.open(three_dots())
  fault = stuck_down(at(0, 1))
  expect rig.settle() == :complete([fault]) and rig.driver.spot() == at(0, 0)

  rig.driver.zoom(1)
  harmless = Fault { ..fault, is_misleading: false }
  expect rig.driver.faults() == [harmless]
  expect rig.settle() == :complete([harmless]) and rig.pulses == [(:lower, [at(1, 3)])]

  _ = rig.driver.pan(2, 3)
  expect rig.driver.faults() == [fault]
  expect rig.settle() == :complete([fault]) and rig.pulses == [(:lower, [at(0, 0)])]
}

test "a sheet of the same size as the last keeps the view" {
  var rig = start()
  rig.driver.zoom(1)
  _ = rig.driver.pan(2, 3)
  dots = [at(2, 4), at(3, 3)]
  rig.driver.open(sheet_of(10, 5, dots))
  expect rig.driver.view == view_at(1, 2, 3) and rig.settled_pins() == [at(0, 1), at(1, 0)]

  expect rig.driver.show(sheet_of(10, 5, dots)) fails :wrong_picture_size
  expect rig.driver.view == view_at(1, 2, 3) and rig.settled_pins() == [at(0, 1), at(1, 0)]

  rig.driver.open(sheet_of(8, 4, dots))
  expect rig.driver.view == view_at(2, 0, 0) and rig.settled_pins() == [at(1, 1), at(1, 2)]
  rig.driver.show(Bitmap(4, 2))
  expect rig.driver.view.scale == 1 and rig.driver.overview_scale() == 1
}

test "the unfinished pins follow each view at once, with no step between" {
  var rig = small_tablet()
  rig.driver.open(three_dots())
  _ = rig.settle()
  rig.driver.zoom(1)
  expect rig.driver.unfinished_pins() == [at(0, 1), at(1, 3)]
  _ = rig.driver.pan(2, 3)
  expect rig.driver.unfinished_pins() == [at(0, 0), at(1, 3)]
  rig.driver.show_overview()
  expect rig.driver.unfinished_pins() == [] and rig.step() == :complete([])
}
