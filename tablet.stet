// What the driver needs from the hardware. simulator.stet has one provider, and a real tablet's
// would talk to its controller.

pub module

import ./bitmap { Bitmap, Pin }

pub port Tablet {
  // Scans the sensors. This ends the period that the reading's `touched` covers, and starts
  // another. So leave it to the driver, which has to see every touch.
  read() within forever -> sensed(Reading) | down

  // Drives the selected pins, and returns once they've had time to move.
  pulse(pulse: Pulse) within forever -> sent | down
}

pub data Reading {
  // The pins that are up.
  raised: Bitmap,
  // The pins that have a finger on them now.
  touching: Bitmap,
  // The pins that have had a finger on them at any moment since the last reading. A finger can come
  // and go during a pulse, and without this the pin that it blocked would look stuck.
  touched: Bitmap,
}

pub type Direction = raise | lower

// Moves every pin that's in both a selected row and a selected column. Line n is selected by bit
// n % 64 of word n / 64, and each mask has just enough words for the grid.
pub data Pulse { direction: Direction, rows: List<u64>, columns: List<u64> }

pub fn Pulse.selects(self, pin: Pin) -> Bool {
  claim result == is_driven(self, pin)

  has_line(@rows, pin.row) and has_line(@columns, pin.column)
}

// How many pins the pulse selects, which is what it costs in power.
pub fn Pulse.pin_count(self) -> Int {
  claim result == power_needed(self)

  line_count(@rows) * line_count(@columns)
}

// The selected pins, in reading order.
pub fn Pulse.pins(self) -> List<Pin> {
  columns = lines(@columns)
  lines(@rows).flat_map(row => columns.map(column => Pin { row, column }))
}

internal fn has_line(mask: [u64], line: Int) -> Bool {
  0 <= line and line / 64 < mask.size and (mask[line / 64] >> (line % 64)) & 1 == 1
}

internal fn line_count(mask: [u64]) -> Int { mask.sum(word => word.count_ones()) }

fn lines(mask: [u64]) -> List<Int> {
  var selected = List<Int>()
  for index, word in mask {
    var left = word
    while left != 0 {
      selected.push(64 * index + left.trailing_zeros())
      left &= left - 1
    }
  }

  selected
}

// What a pulse means to the hardware. The driver's claims are written in these terms, which the
// code doesn't share.

pub spec fn is_selected(mask: [u64], line: Int) -> Bool {
  0 <= line < 64 * mask.size and has_bit(mask[line / 64], line % 64)
}

pub spec fn is_driven(pulse: Pulse, pin: Pin) -> Bool {
  is_selected(pulse.rows, pin.row) and is_selected(pulse.columns, pin.column)
}

pub spec fn power_needed(pulse: Pulse) -> Int {
  pulse.rows.sum(word => word.count_ones()) * pulse.columns.sum(word => word.count_ones())
}

// Each mask has just enough words for the grid.
pub spec fn has_right_masks(pulse: Pulse, grid: Bitmap) -> Bool {
  pulse.rows.size == (grid.height + 63) / 64 and pulse.columns.size == (grid.width + 63) / 64
}
