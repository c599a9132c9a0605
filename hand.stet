// Finds the pin that's nearest to the reader's hand.
//
// Distance is measured to the nearest touched pin, and not to the middle of them all, which with
// two hands on the tablet would be a spot that neither is reading.

part proofs/hand

import ./bitmap { Bitmap, Pin }

// Touched pins that are side by side in one row.
type Run { row: Int, first: Int, last: Int }

pub type Hand { runs: List<Run> }
  claim @runs.size > 0
  claim every run in @runs { 0 <= run.row and 0 <= run.first <= run.last }

type Candidate { squared_distance: Int, row: Int, column: Int }

Candidate is Ordered

// Until the tablet is touched, the hand is taken to be at the top left, where reading starts.
pub fn Hand.new() -> Hand {
  claim every pin: Pin { result.covers(pin) == (pin.row == 0 and pin.column == 0) }

  Hand { runs: [Run { row: 0, first: 0, last: 0 }] }
}

// Moves the hand to these pins. With none, it stays where it was last felt.
pub fn Hand.move_to(edit self, touches: Bitmap) {
  claim every pin: Pin {
    @covers(pin) == if touches.is_blank() { (old self).covers(pin) } else { touches.has(pin) }
  }

  if touches.is_blank() { return }
  @runs.clear()
  for row in 0..touches.height {
    invariant every pin: Pin {
      is_covered(@runs, pin) == (touches.has(pin) and pin.row < row)
    }

    for index, word in touches.row(row) {
      invariant every pin: Pin {
        is_done = pin.row < row or (pin.row == row and pin.column < 64 * index)
        is_covered(@runs, pin) == (touches.has(pin) and is_done)
      }

      add_runs(edit @runs, row, index, word)
    }
  }
}

// Adds the runs of one word of a row.
inline fn add_runs(edit runs: List<Run>, row: Size, index: Size, word: u64) {
  claim every pin: Pin {
    is_new = pin.row == row and has_bit(word, pin.column - 64 * index)
    is_covered(runs, pin) == (is_covered(old runs, pin) or is_new)
  }

  claim if every run in old runs { 0 <= run.row and 0 <= run.first <= run.last } {
    every run in runs { 0 <= run.row and 0 <= run.first <= run.last }
  }

  var starts = word & ~(word <<% 1), ends = word & ~(word >> 1)
  spec var left = word
  while starts != 0 {
    invariant starts == left & ~(left <<% 1) and ends == left & ~(left >> 1) and left & ~word == 0
    invariant every pin: Pin {
      bit = pin.column - 64 * index
      is_new = pin.row == row and has_bit(word, bit) and not has_bit(left, bit)
      is_covered(runs, pin) == (is_covered(old runs, pin) or is_new)
    }

    proof lowest_run(left, starts, ends)
    first = 64 * index + starts.trailing_zeros()
    runs.push(Run { row, first, last: 64 * index + ends.trailing_zeros() })
    spec left = without_lowest_run(left)
    starts &= starts - 1
    ends &= ends - 1
  }

  prove left == 0
}

// Returns the nearest of `pins`, in a straight line. A tie goes to the first in reading order.
pub fn Hand.nearest(self, pins: Bitmap) -> Pin? {
  if pins.is_blank() { return none }
  var best: Candidate? = none
  for run in @runs {
    for gap in 0..pins.height {
      if best is some(found) and gap * gap > found.squared_distance { break }
      if run.row - gap >= 0 { search_row(pins, run.row - gap, run, edit best) }
      if gap > 0 and run.row + gap < pins.height { search_row(pins, run.row + gap, run, edit best) }
    }
  }

  best.map(found => Pin { row: found.row, column: found.column })
}

// Only two pins of a row can be nearest to a run: the last before it, and the first after that one.
inline fn search_row(pins: Bitmap, row: Int, run: Run, edit best: Candidate?) {
  words = pins.row(row)
  if last_before(words, run.first) is some(column) { offer(row, column, run, edit best) }
  if first_from(words, run.first) is some(column) { offer(row, column, run, edit best) }
}

inline fn offer(row: Int, column: Int, run: Run, edit best: Candidate?) {
  down = row - run.row
  across = column - column.clamp(run.first, run.last)
  candidate = Candidate { squared_distance: down * down + across * across, row, column }
  if best is some(found) and found <= candidate { return }
  best = candidate
}

inline fn first_from(words: [u64], column: Int) -> Int? {
  var wanted = u64.max_value() <<% (column % 64)
  for index in column / 64..words.size {
    word = words[index] & wanted
    if word != 0 { return 64 * index + word.trailing_zeros() }
    wanted = u64.max_value()
  }

  none
}

inline fn last_before(words: [u64], column: Int) -> Int? {
  var wanted = (u64(1) << (column % 64)) - 1
  for index in reverse 0..column / 64 + 1 {
    word = words[index] & wanted
    if word != 0 { return 64 * index + 63 - word.leading_zeros() }
    wanted = u64.max_value()
  }

  none
}

// The hand is taken to be on this pin.
pub spec fn Hand.covers(self, pin: Pin) -> Bool { is_covered(@runs, pin) }

spec fn is_covered(runs: [Run], pin: Pin) -> Bool {
  any run in runs { run.row == pin.row and run.first <= pin.column <= run.last }
}
