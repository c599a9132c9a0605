// The plain version of a view, from "Zooming and panning" in README.md. It goes a dot and a pin at
// a time.
import /bitmap { Bitmap, Pin }
import ./pins { all_pins }

pub data PlainView {
  // The tablet's size.
  width: Size,
  height: Size,
  sheet: Bitmap,
  scale: Int = 1,
  top: Int = 0,
  left: Int = 0,
}

// The pin may be off the tablet.
pub fn PlainView.pin_over(self, dot: Pin) -> Pin {
  Pin { row: (dot.row - @top).floor_div(@scale), column: (dot.column - @left).floor_div(@scale) }
}

pub fn PlainView.picture(self) -> Bitmap {
  var picture = Bitmap(@width, @height)
  for dot in all_pins(@sheet) {
    pin = @pin_over(dot)
    if @sheet.has(dot) and picture.is_on_grid(pin) { picture.set(pin, true) }
  }

  picture
}

pub fn PlainView.overview_scale(self) -> Int {
  if [@width, @height, @sheet.width, @sheet.height].has(0) { return 1 }
  var scale = 1
  while @width * scale < @sheet.width or @height * scale < @sheet.height { scale += 1 }
  scale
}

pub fn PlainView.show_overview(edit self) { (@scale, @top, @left) = (@overview_scale(), 0, 0) }

pub fn PlainView.open(edit self, sheet: Bitmap) {
  keeps_view = (sheet.width, sheet.height) == (@sheet.width, @sheet.height)
  @sheet = sheet
  if not keeps_view { @show_overview() }
}

pub fn PlainView.spot(self, hand: [Pin]) -> Pin? {
  felt = all_pins(@sheet).filter(dot => hand.has(@pin_over(dot)))
  felt.first_where(dot => @sheet.has(dot)) else felt.first()
}

pub fn PlainView.zoom(edit self, scale: Int, spot: Pin) {
  if scale == @scale { return }
  pin = @pin_over(spot)
  (@scale, @top, @left) = (scale, spot.row, spot.column)
  for _ in 0..pin.row { @top -= scale }
  for _ in 0..pin.column { @left -= scale }
}

// Returns how many pins it moved, in rows and in columns.
pub fn PlainView.pan(edit self, rows: Int, columns: Int) -> (Int, Int) {
  down = slide(edit @top, rows, @scale, @height, @sheet.height)
  (down, slide(edit @left, columns, @scale, @width, @sheet.width))
}

fn slide(edit first: Int, wanted: Int, scale: Int, pins: Int, dots: Int) -> Int {
  var moved = 0
  while moved < wanted and first + pins * scale - 1 < dots - 1 {
    first += scale
    moved += 1
  }

  while moved > wanted and first > 0 {
    first -= scale
    moved -= 1
  }

  moved
}
