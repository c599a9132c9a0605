// Why the picture gets finished: with no finger on the tablet, each pulse uses up one of some pin's
// three, and nothing gives any back.

part of proved

// How many more pulses the pins could take before each had had three.
spec fn pulses_left(driver: Driver) -> Int {
  opaque

  claim 0 <= result <= 3 * driver.picture.width * driver.picture.height

  range_list(0, driver.picture.height).sum(row => pulses_left_in_row(driver, row))
}

spec fn pulses_left_in_row(driver: Driver, row: Int) -> Int {
  opaque

  claim 0 <= result <= 3 * driver.picture.width

  range_list(0, driver.picture.width).sum(column => pulses_left_at(driver, row, column))
}

spec fn pulses_left_at(driver: Driver, row: Int, column: Int) -> Int {
  claim 0 <= result <= 3

  if not (0 <= row < driver.picture.height and 0 <= column < driver.picture.width) { return 0 }
  3 - driver.state(Pin { row, column }).pulses
}

// No pin's count has gone down, and some pin's has gone up.
spec fn has_advanced(earlier: Driver, later: Driver) -> Bool {
  earlier.picture == later.picture
    and (every pin: Pin { earlier.state(pin).pulses <= later.state(pin).pulses })
    and any pin: Pin {
      later.picture.is_on_grid(pin) and earlier.state(pin).pulses < later.state(pin).pulses
    }
}

proof fn fewer_pulses_are_left(earlier: Driver, later: Driver) {
  claim if has_advanced(earlier, later) { pulses_left(later) < pulses_left(earlier) }

  if has_advanced(earlier, later) {
    prove every row in 0..later.picture.height {
      pulses_left_in_row(later, row) <= pulses_left_in_row(earlier, row)
    }

    prove every pin: Pin {
      if later.picture.is_on_grid(pin) and earlier.state(pin).pulses < later.state(pin).pulses {
        pulses_left(later) < pulses_left(earlier)
      }
    } by {
      sum_is_less(
        later.picture.width,
        pin.column,
        column => pulses_left_at(later, pin.row, column),
        column => pulses_left_at(earlier, pin.row, column),
      )
      prove pulses_left_in_row(later, pin.row) < pulses_left_in_row(earlier, pin.row)
      sum_is_less(
        later.picture.height,
        pin.row,
        row => pulses_left_in_row(later, row),
        row => pulses_left_in_row(earlier, row),
      )
    }
  }
}

proof fn sum_is_less(count: Int, at: Int, less: fn(Int) -> Int, more: fn(Int) -> Int) {
  require 0 <= at < count,
    less(at) < more(at),
    every index in 0..count { less(index) <= more(index) }
  claim range_list(0, count).sum(less) < range_list(0, count).sum(more)

  if at < count - 1 {
    sum_is_less(count - 1, at, less, more)
  } else {
    sum_le(range_list(0, at), less, more)
  }
}
