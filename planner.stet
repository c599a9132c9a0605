// Groups the pins that have to move into one pulse.
//
// A pulse takes as much of one row as the limit allows, and then each other row that needs all of
// the same columns. So a picture never costs more pulses than sending it a row at a time would.
// Searching for the largest rectangle looks better but isn't: it leaves scraps in many rows, and
// took up to twice as many pulses on dense pictures.

import ./bitmap { Bitmap, Pin }
import ./tablet {
  Direction, Pulse, has_line, has_right_masks, is_driven, is_selected, line_count, power_needed,
}

// The most pins that the power supply can move at once.
pub type PinLimit = Int where it >= 1

// Returns a pulse that selects `start`, and no pin that isn't in `movable`. If the limit leaves a
// choice, it takes the columns and rows that are nearest to `start`.
pub fn plan(movable: Bitmap, start: Pin, direction: Direction, pin_limit: PinLimit) -> Pulse {
  require movable.has(start)
  claim result.direction == direction and has_right_masks(result, movable)
  claim power_needed(result) <= pin_limit
  claim is_driven(result, start)
  claim every pin: Pin {
    if is_driven(result, pin) { movable.has(pin) }
  }

  start_row = movable.row(start.row)
  columns =
    nearest_lines(movable.width, start.column, pin_limit, column => { has_line(start_row, column) })

  row_limit = pin_limit / line_count(columns)
  prove row_limit >= 1
  rows = nearest_lines(movable.height, start.row, row_limit, row => {
    has_all(movable.row(row), columns)
  })

  Pulse { direction, rows, columns }
}

// Returns a mask of the lines that pass a test, or just the `limit` nearest to `center` if there
// are more. Of two that are equally near, the lower comes first.
inline fn nearest_lines(size: Size, center: Int, limit: Int, fits: fn(Int) -> Bool) -> List<u64> {
  require 0 <= center < size
  claim result.size == (size + 63) / 64
  claim result.sum(word => word.count_ones()) <= max(limit, 0)
  claim if limit > 0 and fits(center) { is_selected(result, center) }
  claim every line: Int {
    if is_selected(result, line) { line < size and fits(line) }
  }

  var mask = List.filled((size + 63) / 64, u64(0)), count = 0
  var below = center - 1, above = center
  while count < limit and (below >= 0 or above < size) {
    decreases below + 1 + size - above
    invariant -1 <= below < center <= above <= size and mask.size == (size + 63) / 64
    invariant mask.sum(word => word.count_ones()) <= count <= max(limit, 0)
    invariant if above == center {
      below == center - 1 and count == 0
    } else if fits(center) {
      is_selected(mask, center)
    }

    invariant every other: Int {
      if is_selected(mask, other) { other < size and fits(other) }
    }

    is_below = above == size or (below >= 0 and center - below <= above - center)
    line = if is_below { below } else { above }
    if is_below { below -= 1 } else { above += 1 }
    if fits(line) {
      mask[line / 64] |= u64(1) << (line % 64)
      count += 1
    }
  }

  mask
}

fn has_all(row: [u64], columns: [u64]) -> Bool {
  require row.size == columns.size
  claim result == every at in 0..row.size { columns[at] & ~row[at] == 0 }

  var missing: u64 = 0
  for index, word in columns { missing |= word & ~row[index] }
  missing == 0
}
