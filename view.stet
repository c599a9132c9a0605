// Which dots of a sheet each pin of the tablet covers. Where a function takes a `grid`, that's any
// bitmap of the tablet's size.

pub module

part view_terms, proofs/view

import ./area { Area, is_in_order }
import ./bitmap { Bitmap, Pin }
import ./hand { Hand, Run }

pub type Dot = area.Dot
pub type Scale = Int where it >= 1

// The pins cover adjoining squares of `scale` by `scale` dots, and the top left pin's square starts
// at `corner`. The view may hang over the sheet's edges, where everything is flat.
pub data View { scale: Scale, corner: Dot }

// How many pins a view moved. Positive numbers bring in more from below and from the right.
pub data Pan { rows: Int, columns: Int }

// The view of the whole sheet, at the smallest scale that fits.
internal fn View.overview(sheet: Bitmap, grid: Bitmap) -> View {
  claim result.is_overview(sheet, grid)

  corner = Dot { row: 0, column: 0 }
  if sheet.width == 0 or sheet.height == 0 or grid.width == 0 or grid.height == 0 {
    return View { scale: 1, corner }
  }

  scale = max(sheet.width.ceil_div(grid.width), sheet.height.ceil_div(grid.height))
  View { scale, corner }
}

// The pins that cover a raised dot. Any dot will do, so close lines merge but none is lost.
internal fn View.picture_of(self, sheet: Bitmap, grid: Bitmap) -> Bitmap {
  claim result.is_same_size(grid) and @shows(sheet, result)

  var picture = Bitmap(grid.width, grid.height)
  for row in 0..grid.height {
    for column in 0..grid.width {
      invariant every pin: Pin {
        is_done = pin.row < row or (pin.row == row and pin.column < column)
        picture.has(pin) == (is_done and grid.is_on_grid(pin) and @covers_raised(sheet, pin))
      }

      if @area_under(row, column, column).first_raised(sheet) is none { continue }
      picture.set(Pin { row, column }, true)
    }
  }

  picture
}

// The first raised dot under the hand, or else the first dot of the sheet that's under it.
internal fn View.spot(self, sheet: Bitmap, grid: Bitmap, hand: Hand) -> Dot? {
  proved require hand.fits(grid.width, grid.height)
  claim if result is some(spot) { sheet.is_on_grid(spot) and @is_under(hand, grid, spot) }
  claim every dot: Dot {
    if sheet.is_on_grid(dot) and @is_under(hand, grid, dot) {
      result is some(spot) and is_preferred(sheet, spot, dot)
    }
  }

  // A hand starts at the top left even if there's no pin there.
  if grid.width == 0 or grid.height == 0 { return none }

  // One run's dots may come between another's in reading order, so every run is searched.
  var best: Dot? = none
  for at, run in hand.runs {
    // The best so far is under the hand.
    invariant if best is some(found) { sheet.is_on_grid(found) and @is_under(hand, grid, found) }

    // No dot under the runs that are done comes before it.
    invariant every done in 0..at {
      every dot: Dot {
        if sheet.is_on_grid(dot) and @is_under_run(hand.runs[done], dot) {
          best is some(found) and is_preferred(sheet, found, dot)
        }
      }
    }

    under = @area_under(run.row, run.first, run.last)
    dot = (under.first_raised(sheet) else under.first_dot(sheet)) else continue
    proof run_is_part_of_hand(self, hand, grid, at, dot)
    if best is some(found) and rank(sheet, found) <= rank(sheet, dot) { continue }
    best = dot
  }

  best
}

// Raised dots come before flat ones, and each kind is in reading order.
fn rank(sheet: Bitmap, dot: Dot) -> (Bool, Int, Int) { (not sheet.has(dot), dot.row, dot.column) }

// The view at another scale, in which `spot` is the top left dot of the pin that covers it now.
internal fn View.zoomed(self, scale: Scale, spot: Dot) -> View {
  claim result.scale == scale
  claim every pin: Pin {
    if pin.row >= 0 and pin.column >= 0 and @covers(pin, spot) { result.starts_at(pin, spot) }
  }

  row = (spot.row - @corner.row) / @scale
  column = (spot.column - @corner.column) / @scale
  View { scale, corner: Dot { row: spot.row - row * scale, column: spot.column - column * scale } }
}

// As much of a pan as the sheet's edges allow.
internal fn View.limit_pan(self, pan: Pan, sheet: Bitmap, grid: Bitmap) -> Pan {
  Pan {
    rows: limit_move(pan.rows, @corner.row, @scale, grid.height, sheet.height),
    columns: limit_move(pan.columns, @corner.column, @scale, grid.width, sheet.width),
  }
}

// The same for rows or columns alone, where a line of `pins` pins starts at dot `start` of `dots`.
// A view that already hangs over an edge has no room on that side, but isn't pulled back.
fn limit_move(wanted: Int, start: Int, scale: Scale, pins: Size, dots: Size) -> Int {
  claim is_right_move(wanted, result, start, scale, pins, dots)

  room_behind = max(start, 0).ceil_div(scale)
  room_ahead = max(dots - (start + pins * scale), 0).ceil_div(scale)
  wanted.clamp(-room_behind, room_ahead)
}

internal fn View.panned(self, pan: Pan) -> View {
  row = @corner.row + pan.rows * @scale
  column = @corner.column + pan.columns * @scale
  View { scale: @scale, corner: Dot { row, column } }
}

// The dots under the pins of one row, from column `first` to column `last`.
fn View.area_under(self, row: Int, first: Int, last: Int) -> Area {
  Area {
    top: @corner.row + row * @scale,
    left: @corner.column + first * @scale,
    bottom: @corner.row + (row + 1) * @scale,
    right: @corner.column + (last + 1) * @scale,
  }
}
