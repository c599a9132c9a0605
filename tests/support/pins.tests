// Lists of pins for the tests. They go a pin at a time, and don't use Bitmap's own walk.
import /bitmap { Bitmap, Pin }

pub fn at(row: Int, column: Int) -> Pin { Pin { row, column } }

// Every pin of a grid of this size, in reading order.
pub fn all_pins(grid: Bitmap) -> List<Pin> {
  List.filled_by(grid.width * grid.height, index => at(index / grid.width, index % grid.width))
}

// The pins whose bits are set, in reading order.
pub fn pins_in(bitmap: Bitmap) -> List<Pin> { all_pins(bitmap).filter(pin => bitmap.has(pin)) }
