// The terms that the claims about views are written in. None of this runs.

part of view

// The dot is in the pin's square.
pub spec fn View.covers(self, pin: Pin, dot: Dot) -> Bool {
  0 <= dot.row - (@corner.row + pin.row * @scale) < @scale
    and 0 <= dot.column - (@corner.column + pin.column * @scale) < @scale
}

pub spec fn View.covers_raised(self, sheet: Bitmap, pin: Pin) -> Bool {
  any dot: Dot { sheet.has(dot) and @covers(pin, dot) }
}

// The picture wants each of its pins up exactly if that pin covers a raised dot.
pub spec fn View.shows(self, sheet: Bitmap, picture: Bitmap) -> Bool {
  opaque

  every pin: Pin {
    if picture.is_on_grid(pin) { picture.has(pin) == @covers_raised(sheet, pin) }
  }
}

pub spec fn View.is_at(self, scale: Int, row: Int, column: Int) -> Bool {
  @scale == scale and @corner.row == row and @corner.column == column
}

// A picture is a view of itself, with a dot to each pin.
internal proof fn shows_itself(view: View, picture: Bitmap) {
  require view.is_at(1, 0, 0)
  claim view.shows(picture, picture)

  prove every pin: Pin { view.covers(pin, pin) }
}

internal proof fn shown_pin(view: View, sheet: Bitmap, picture: Bitmap) {
  require view.shows(sheet, picture)
  claim every pin: Pin {
    if picture.is_on_grid(pin) { picture.has(pin) == view.covers_raised(sheet, pin) }
  }
}
