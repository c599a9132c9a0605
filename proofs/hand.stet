// Lemmas about runs of bits, and distances from them.

part of hand

spec fn without_lowest_run(word: u64) -> u64 {
  opaque

  word & (word +% (word & (0 -% word)))
}

// The lowest start and the lowest end belong to the same run, and clearing them removes just that.
proof fn lowest_run(word: u64, starts: u64, ends: u64) {
  require starts == word & ~(word <<% 1), ends == word & ~(word >> 1), starts != 0

  spec rest = without_lowest_run(word)

  claim ends != 0 and starts.trailing_zeros() <= ends.trailing_zeros() < 64
  claim starts & (starts -% 1) == rest & ~(rest <<% 1) and ends & (ends -% 1) == rest & ~(rest >> 1)
  claim rest & ~word == 0
  claim every bit in 0..64 {
    (has_bit(word, bit) and not has_bit(rest, bit))
      == (starts.trailing_zeros() <= bit <= ends.trailing_zeros())
  }
}

spec fn Run.nearest_to(self, pin: Pin) -> Pin {
  Pin { row: @row, column: max(@first, min(pin.column, @last)) }
}

// Like every distance here, it's squared.
spec fn Run.distance_to(self, pin: Pin) -> Int { squared_distance(pin, @nearest_to(pin)) }

// The candidate is at least as near to the hand as this pin is to this run.
spec fn beats(best: Candidate?, run: Run, pin: Pin) -> Bool {
  best is some(found) and found.squared_distance <= run.distance_to(pin)
}

// The candidate is one of `pins`, with its true distance from this run.
spec fn is_measured(best: Candidate?, run: Run, pins: Bitmap) -> Bool {
  best is some(found)
    and pins.has(Pin { row: found.row, column: found.column })
    and found.squared_distance == run.distance_to(Pin { row: found.row, column: found.column })
}

spec fn is_genuine(best: Candidate?, runs: [Run], pins: Bitmap) -> Bool {
  best is none or any run in runs { is_measured(best, run, pins) }
}

proof fn squares_grow(small: Int, large: Int) {
  claim if 0 <= small <= large or large <= small <= 0 or 0 <= small <= -large {
    small * small <= large * large
  }
}

proof fn far_rows_are_far(run: Run, gap: Int) {
  require gap >= 0
  claim every pin: Pin {
    if not run.row - gap < pin.row < run.row + gap { gap * gap <= run.distance_to(pin) }
  }
}

proof fn outer_pins_are_farther(run: Run, row: Int, column: Int) {
  require run.first <= run.last,
    Int.min_value() <= row <= Int.max_value(),
    Int.min_value() <= column <= Int.max_value()

  spec inner = Pin { row, column }

  claim every pin: Pin {
    is_outside = if column < run.first { pin.column <= column } else { pin.column >= column }
    if pin.row == row and is_outside { run.distance_to(inner) <= run.distance_to(pin) }
  } by {
    squares_grow(column - run.nearest_to(inner).column, pin.column - run.nearest_to(pin).column)
  }
}

proof fn no_touch_is_nearer(run: Run, pin: Pin, touch: Pin) {
  require touch.row == run.row, run.first <= touch.column <= run.last
  claim run.distance_to(pin) <= squared_distance(pin, touch)
}

proof fn best_is_nearest(hand: Hand, pins: Bitmap, best: Candidate?) {
  require is_genuine(best, hand.runs, pins)
  require every run in hand.runs {
    every pin: Pin {
      if pins.has(pin) { beats(best, run, pin) }
    }
  }

  claim every other: Pin {
    if best is some(found) and pins.has(other) {
      hand.is_as_near(Pin { row: found.row, column: found.column }, other)
    }
  } by {
    if best is some(found)
        and pins.has(other)
        and hand.runs.find_where(run => is_measured(best, run, pins)) is some(at) {
      prove every touch: Pin {
        if hand.covers(touch) { found.squared_distance <= squared_distance(other, touch) }
      } by {
        if hand.runs.find_where(
          run => run.row == touch.row and run.first <= touch.column <= run.last
        ) is some(under) {
          no_touch_is_nearer(hand.runs[under], other, touch)
        }
      }
    }
  }
}
