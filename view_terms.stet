// The terms that the claims about views are written in. None of this runs.

part of view

// The dot is in the pin's square.
pub spec fn View.covers(self, pin: Pin, dot: Dot) -> Bool {
  0 <= dot.row - (@corner.row + pin.row * @scale) < @scale
    and 0 <= dot.column - (@corner.column + pin.column * @scale) < @scale
}

pub spec fn View.covers_raised(self, sheet: Bitmap, pin: Pin) -> Bool {
  any dot: Dot { sheet.has(dot) and @covers(pin, dot) }
}

// The picture wants each of its pins up exactly if that pin covers a raised dot.
pub spec fn View.shows(self, sheet: Bitmap, picture: Bitmap) -> Bool {
  opaque

  every pin: Pin {
    if picture.is_on_grid(pin) { picture.has(pin) == @covers_raised(sheet, pin) }
  }
}

pub spec fn View.is_at(self, scale: Int, row: Int, column: Int) -> Bool {
  @scale == scale and @corner.row == row and @corner.column == column
}

pub spec fn View.is_overview(self, sheet: Bitmap, grid: Bitmap) -> Bool {
  @is_at(@scale, 0, 0) and is_overview_scale(@scale, sheet, grid)
}

// It's the smallest scale at which the whole sheet fits, or 1 if the sheet or the tablet is empty.
pub spec fn is_overview_scale(scale: Int, sheet: Bitmap, grid: Bitmap) -> Bool {
  if is_empty(sheet) or is_empty(grid) { return scale == 1 }
  fits_at(scale, sheet, grid) and not fits_at(scale - 1, sheet, grid)
}

spec fn is_empty(bitmap: Bitmap) -> Bool { bitmap.width == 0 or bitmap.height == 0 }

spec fn fits_at(scale: Int, sheet: Bitmap, grid: Bitmap) -> Bool {
  sheet.width <= grid.width * scale and sheet.height <= grid.height * scale
}

// A line of `pins` pins that started at dot `start` of `dots` has moved as far as was wanted, or
// until it reached the edge ahead of it, and no further than either.
pub spec fn is_right_move(
  wanted: Int,
  moved: Int,
  start: Int,
  scale: Int,
  pins: Int,
  dots: Int,
) -> Bool {
  first = start + moved * scale
  end = first + pins * scale
  if wanted >= 0 {
    0 <= moved <= wanted and (moved == wanted or end >= dots) and (moved == 0 or end - scale < dots)
  } else {
    wanted <= moved <= 0 and (moved == wanted or first <= 0) and (moved == 0 or first + scale > 0)
  }
}

// Some of the sheet is in view, unless the sheet or the tablet is empty.
pub spec fn View.is_on(self, sheet: Bitmap, grid: Bitmap) -> Bool {
  is_empty(sheet)
    or is_empty(grid)
    or (-grid.height * @scale < @corner.row < sheet.height
      and -grid.width * @scale < @corner.column < sheet.width)
}

// The dot is the top left one of the pin's square.
pub spec fn View.starts_at(self, pin: Pin, dot: Dot) -> Bool {
  dot.row == @corner.row + pin.row * @scale and dot.column == @corner.column + pin.column * @scale
}

// Some pin of the hand covers the dot.
internal spec fn View.is_under(self, hand: Hand, grid: Bitmap, dot: Dot) -> Bool {
  any pin: Pin {
    grid.is_on_grid(pin) and hand.covers(pin) and @covers(pin, dot)
  }
}

// Of two dots, the spot is the raised one, or if they're alike, the first in reading order.
pub spec fn is_preferred(sheet: Bitmap, spot: Dot, other: Dot) -> Bool {
  if sheet.has(spot) == sheet.has(other) { is_in_order(spot, other) } else { sheet.has(spot) }
}
