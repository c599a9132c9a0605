// A rectangle of a sheet's dots.

import ./bitmap { Bitmap, Pin }
import ./row_search { first_from }

// A place on a sheet. Row 0 is at the top, and column 0 is at the left.
pub type Dot = Pin

// `bottom` and `right` are just past its last row and column. It may hang over the sheet's edges.
pub data Area { top: Int, left: Int, bottom: Int, right: Int }

// The part of the area that's on the sheet, if any is.
fn Area.part_on(self, sheet: Bitmap) -> Area? {
  claim every dot: Dot {
    (result is some(inside) and inside.holds(dot)) == (@holds(dot) and sheet.is_on_grid(dot))
  }

  (top, bottom) = (max(@top, 0), min(@bottom, sheet.height))
  (left, right) = (max(@left, 0), min(@right, sheet.width))
  if top >= bottom or left >= right { return none }
  Area { top, left, bottom, right }
}

// The first dot of the sheet that's in the area, in reading order.
pub fn Area.first_dot(self, sheet: Bitmap) -> Dot? {
  claim if result is some(first) { @holds(first) and sheet.is_on_grid(first) }
  claim every dot: Dot {
    if @holds(dot) and sheet.is_on_grid(dot) { result is some(first) and is_in_order(first, dot) }
  }

  inside = try @part_on(sheet)
  Dot { row: inside.top, column: inside.left }
}

// The first raised dot of the area, in reading order.
pub fn Area.first_raised(self, sheet: Bitmap) -> Dot? {
  claim if result is some(first) { @holds(first) and sheet.has(first) }
  claim every dot: Dot {
    if @holds(dot) and sheet.has(dot) { result is some(first) and is_in_order(first, dot) }
  }

  Area { top, left, bottom, right } = try @part_on(sheet)
  for row in top..bottom {
    // The row is cut short, or each search of a blank one would run to the sheet's edge.
    words = sheet.row(row)[..(right + 63) / 64]
    if first_from(words, left) is some(column) and column < right { return Dot { row, column } }
  }

  none
}

pub spec fn Area.holds(self, dot: Dot) -> Bool {
  @top <= dot.row < @bottom and @left <= dot.column < @right
}

// `second` doesn't come before `first` in reading order.
pub spec fn is_in_order(first: Dot, second: Dot) -> Bool {
  first.row < second.row or (first.row == second.row and first.column <= second.column)
}
