// Why a due pin gets a pulse: at least every second pulse gives some pin its turn, so a round ends
// within two pulses for each pin. The pin may have to wait out this round, but the next can't end
// without it.

part of proved

// An upper limit on how many more readings can pass the pin over.
spec fn wait_left(driver: Driver, pin: Pin) -> Int {
  next_round = if driver.state(pin).has_had_turn { 2 * pin_count(driver) } else { 0 }
  next_round + 2 * turns_left(driver) + if driver.is_after_repeat() { 0 } else { 1 }
}

spec fn pin_count(driver: Driver) -> Int { driver.picture.width * driver.picture.height }

// How many pins haven't had their turn.
spec fn turns_left(driver: Driver) -> Int {
  opaque

  claim 0 <= result <= pin_count(driver)

  range_list(0, driver.picture.height).sum(row => turns_left_in_row(driver, row))
}

spec fn turns_left_in_row(driver: Driver, row: Int) -> Int {
  opaque

  claim 0 <= result <= driver.picture.width

  range_list(0, driver.picture.width).sum(column => turns_left_at(driver, row, column))
}

spec fn turns_left_at(driver: Driver, row: Int, column: Int) -> Int {
  claim 0 <= result <= 1

  if not (0 <= row < driver.picture.height and 0 <= column < driver.picture.width) { return 0 }
  if driver.state(Pin { row, column }).has_had_turn { 0 } else { 1 }
}

// Every pin that had had its turn still has.
spec fn keeps_turns(earlier: Driver, later: Driver) -> Bool {
  earlier.picture.is_same_size(later.picture) and every pin: Pin {
    if earlier.state(pin).has_had_turn { later.state(pin).has_had_turn }
  }
}

spec fn gives_a_turn(earlier: Driver, later: Driver) -> Bool {
  any pin: Pin {
    later.picture.is_on_grid(pin)
      and later.state(pin).has_had_turn
      and not earlier.state(pin).has_had_turn
  }
}

proof fn fewer_turns_are_left(earlier: Driver, later: Driver) {
  claim if keeps_turns(earlier, later) { turns_left(later) <= turns_left(earlier) }
  claim if keeps_turns(earlier, later) and gives_a_turn(earlier, later) {
    turns_left(later) < turns_left(earlier)
  }

  if keeps_turns(earlier, later) {
    prove every row in 0..later.picture.height {
      turns_left_in_row(later, row) <= turns_left_in_row(earlier, row)
    }

    prove every pin: Pin {
      if later.picture.is_on_grid(pin)
          and later.state(pin).has_had_turn
          and not earlier.state(pin).has_had_turn {
        turns_left(later) < turns_left(earlier)
      }
    } by {
      sum_is_less(
        later.picture.width,
        pin.column,
        column => turns_left_at(later, pin.row, column),
        column => turns_left_at(earlier, pin.row, column),
      )
      sum_is_less(
        later.picture.height,
        pin.row,
        row => turns_left_in_row(later, row),
        row => turns_left_in_row(earlier, row),
      )
    }
  }
}

proof fn some_turn_is_taken(driver: Driver) {
  claim every pin: Pin {
    if driver.state(pin).has_had_turn { turns_left(driver) < pin_count(driver) }
  }

  prove every pin: Pin {
    if driver.state(pin).has_had_turn { turns_left(driver) < pin_count(driver) }
  } by {
    sum_is_less(
      driver.picture.width,
      pin.column,
      column => turns_left_at(driver, pin.row, column),
      _ => 1,
    )
    sum_is_less(
      driver.picture.height,
      pin.row,
      row => turns_left_in_row(driver, row),
      _ => driver.picture.width,
    )
  }
}

// No more is held against the pin than before, so it's due on any reading that it would have been,
// unless that reading lists it on a report.
spec fn is_no_worse(earlier: PinState, later: PinState) -> Bool {
  later.pulses <= earlier.pulses
    and (if later.is_blocked { earlier.is_blocked })
    and if later.is_listed {
      earlier.is_listed and later.was_raised_untouched == earlier.was_raised_untouched
    }
}
