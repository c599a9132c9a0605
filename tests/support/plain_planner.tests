// The plain version of the planner. It sorts lists of lines, and only makes masks at the end.
import /bitmap { Bitmap, Pin }
import /tablet { Direction, Pulse }

pub fn plain_plan(movable: Bitmap, start: Pin, direction: Direction, pin_limit: Int) -> Pulse {
  columns = List
    .filled_by(movable.width, column => column)
    .filter(column => movable.has(Pin { row: start.row, column }))
    .sorted_by(column => (column - start.column).abs())
    .first_items(pin_limit)
    .sorted()
  rows = List
    .filled_by(movable.height, row => row)
    .filter(row => columns.all(column => movable.has(Pin { row, column })))
    .sorted_by(row => (row - start.row).abs())
    .first_items(pin_limit / columns.size)
    .sorted()
  Pulse { direction, rows: mask_of(rows, movable.height), columns: mask_of(columns, movable.width) }
}

fn mask_of(lines: [Int], size: Size) -> List<u64> {
  var mask = List.filled(size.ceil_div(64), u64(0))
  for line in lines { mask[line / 64] |= u64(1) << (line % 64) }
  mask
}
