// Finds the pin that's nearest to the reader's hand.
//
// Distance is measured to the nearest touched pin, and not to the middle of them all, which with
// two hands on the tablet would be a spot that neither is reading.

part proofs/hand

import ./bitmap { Bitmap, Pin }
import ./row_search { first_from, last_before }

// Touched pins that are side by side in one row.
pub data Run { row: Int, first: Int, last: Int }

pub type Hand { pub readonly runs: List<Run> }
  claim @runs.size > 0
  claim every run in @runs { 0 <= run.row and 0 <= run.first <= run.last }

type Candidate { squared_distance: Int, row: Int, column: Int }

Candidate is Ordered

// Until the tablet is touched, the hand is taken to be at the top left, where reading starts.
pub fn Hand.new() -> Hand {
  claim every pin: Pin { result.covers(pin) == (pin.row == 0 and pin.column == 0) }

  Hand { runs: [Run { row: 0, first: 0, last: 0 }] }
}

// Moves the hand to these pins. With none, it stays where it was last felt.
pub fn Hand.move_to(edit self, touches: Bitmap) {
  claim every pin: Pin {
    @covers(pin) == if touches.is_blank() { (old self).covers(pin) } else { touches.has(pin) }
  }

  claim if (old self).fits(touches.width, touches.height) { @fits(touches.width, touches.height) }

  if touches.is_blank() { return }
  @runs.clear()
  for row in 0..touches.height {
    for index, word in touches.row(row) {
      invariant every pin: Pin {
        is_done = pin.row < row or (pin.row == row and pin.column < 64 * index)
        is_covered(@runs, pin) == (touches.has(pin) and is_done)
      }

      add_runs(edit @runs, row, index, word)
    }
  }

  prove every run in @runs { is_covered(@runs, Pin { row: run.row, column: run.last }) }
}

// Adds the runs of one word of a row.
inline fn add_runs(edit runs: List<Run>, row: Size, index: Size, word: u64) {
  claim every pin: Pin {
    is_new = pin.row == row and has_bit(word, pin.column - 64 * index)
    is_covered(runs, pin) == (is_covered(old runs, pin) or is_new)
  }

  claim if every run in old runs { 0 <= run.row and 0 <= run.first <= run.last } {
    every run in runs { 0 <= run.row and 0 <= run.first <= run.last }
  }

  var starts = word & ~(word <<% 1), ends = word & ~(word >> 1)
  spec var left = word
  while starts != 0 {
    invariant starts == left & ~(left <<% 1) and ends == left & ~(left >> 1) and left & ~word == 0
    invariant every pin: Pin {
      bit = pin.column - 64 * index
      is_new = pin.row == row and has_bit(word, bit) and not has_bit(left, bit)
      is_covered(runs, pin) == (is_covered(old runs, pin) or is_new)
    }

    proof lowest_run(left, starts, ends)
    first = 64 * index + starts.trailing_zeros()
    runs.push(Run { row, first, last: 64 * index + ends.trailing_zeros() })
    spec left = without_lowest_run(left)
    starts &= starts - 1
    ends &= ends - 1
  }

  prove left == 0
}

// Returns the nearest of `pins`, in a straight line. A tie goes to the first in reading order.
pub fn Hand.nearest(self, pins: Bitmap) -> Pin? {
  proved require @fits(pins.width, pins.height)
  claim (result is none) == pins.is_blank()
  claim if result is some(nearest) {
    pins.has(nearest) and every other: Pin {
      if pins.has(other) { @is_as_near(nearest, other) }
    }
  }

  if pins.is_blank() { return none }
  var best: Candidate? = none
  for at, run in @runs {
    // The best so far is a real pin.
    invariant is_genuine(best, @runs, pins)

    // None is nearer to any of the runs that are done.
    invariant every done in 0..at {
      every pin: Pin {
        if pins.has(pin) { beats(best, @runs[done], pin) }
      }
    }

    for gap in 0..pins.height {
      // Searching this run keeps that true of the earlier ones.
      invariant every done in 0..at {
        every pin: Pin {
          if pins.has(pin) { beats(best, @runs[done], pin) }
        }
      }

      invariant every pin: Pin {
        if pins.has(pin) and run.row - gap < pin.row < run.row + gap { beats(best, run, pin) }
      }

      proof far_rows_are_far(run, gap)
      if best is some(found) and squared_length(gap, 0) > found.squared_distance { break }
      if run.row - gap >= 0 { search_row(pins, run.row - gap, run, edit best) }
      if gap > 0 and run.row + gap < pins.height { search_row(pins, run.row + gap, run, edit best) }
    }
  }

  proof best_is_nearest(self, pins, best)
  best.map(found => Pin { row: found.row, column: found.column })
}

// Only two pins of a row can be nearest to a run: the last before it, and the first after that one.
inline fn search_row(pins: Bitmap, row: Int, run: Run, edit best: Candidate?) {
  proved require 0 <= row < pins.height and 0 <= run.row < pins.height
  proved require 0 <= run.first <= run.last < pins.width
  claim best == old best or is_measured(best, run, pins)
  claim if old best is some(earlier) {
    best is some(found) and found.squared_distance <= earlier.squared_distance
  }

  claim every pin: Pin {
    if pins.has(pin) and pin.row == row { beats(best, run, pin) }
  }

  words = pins.row(row)

  if last_before(words, run.first) is some(column) {
    proof outer_pins_are_farther(run, row, column)
    offer(row, column, run, edit best)
  }

  if first_from(words, run.first) is some(column) {
    proof outer_pins_are_farther(run, row, column)
    offer(row, column, run, edit best)
  }
}

inline fn offer(row: Int, column: Int, run: Run, edit best: Candidate?) {
  claim beats(best, run, Pin { row, column })
  claim if old best is some(earlier) {
    best is some(found) and found.squared_distance <= earlier.squared_distance
  }

  claim best == old best
    or (best is some(found)
      and found.row == row
      and found.column == column
      and found.squared_distance == run.distance_to(Pin { row, column }))

  down = row - run.row
  across = column - column.clamp(run.first, run.last)
  candidate = Candidate { squared_distance: squared_length(down, across), row, column }
  if best is some(found) and found <= candidate { return }
  best = candidate
}

// This only overflows on a grid with a side of over two billion pins.
pub inline fn squared_length(down: Int, across: Int) -> Int { down * down + across * across }

// No part of the hand is nearer to `other` than the hand's nearest part is to `pin`.
pub spec fn Hand.is_as_near(self, pin: Pin, other: Pin) -> Bool {
  opaque

  any finger: Pin {
    @covers(finger) and every touch: Pin {
      if @covers(touch) {
        squared_distance(pin, finger) <= squared_distance(other, touch)
      }
    }
  }
}

spec fn squared_distance(a: Pin, b: Pin) -> Int {
  opaque

  (a.row - b.row) * (a.row - b.row) + (a.column - b.column) * (a.column - b.column)
}

// The hand is on a grid of this size. It starts at the top left even if the grid has no pins.
pub spec fn Hand.fits(self, width: Int, height: Int) -> Bool {
  every run in @runs { run.row < max(height, 1) and run.last < max(width, 1) }
}

// The hand is taken to be on this pin.
pub spec fn Hand.covers(self, pin: Pin) -> Bool { is_covered(@runs, pin) }

spec fn is_covered(runs: [Run], pin: Pin) -> Bool {
  any run in runs { run.row == pin.row and run.first <= pin.column <= run.last }
}
