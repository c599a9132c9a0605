// Why a due pin gets a pulse: at least every second pulse gives some pin its turn, so a round ends
// within two pulses for each pin. The pin may have to wait out this round, but the next can't end
// without it.

part of proved

// An upper limit on how many more readings can pass the pin over.
spec fn wait_left(driver: Driver, pin: Pin) -> Int {
  next_round = if driver.state(pin).has_had_turn { 2 * pin_count(driver) } else { 0 }
  next_round + 2 * turns_left(driver) + if driver.is_after_repeat() { 0 } else { 1 }
}

spec fn pin_count(driver: Driver) -> Int { driver.picture.width * driver.picture.height }

// How many pins haven't had their turn.
spec fn turns_left(driver: Driver) -> Int {
  opaque

  claim 0 <= result <= pin_count(driver)

  range_list(0, driver.picture.height).sum(row => turns_left_in_row(driver, row))
}

spec fn turns_left_in_row(driver: Driver, row: Int) -> Int {
  opaque

  claim 0 <= result <= driver.picture.width

  range_list(0, driver.picture.width).sum(column => turns_left_at(driver, row, column))
}

spec fn turns_left_at(driver: Driver, row: Int, column: Int) -> Int {
  claim 0 <= result <= 1

  if not (0 <= row < driver.picture.height and 0 <= column < driver.picture.width) { return 0 }
  if driver.state(Pin { row, column }).has_had_turn { 0 } else { 1 }
}

// Every pin that had had its turn still has.
spec fn keeps_turns(earlier: Driver, later: Driver) -> Bool {
  earlier.picture.is_same_size(later.picture) and every pin: Pin {
    if earlier.state(pin).has_had_turn { later.state(pin).has_had_turn }
  }
}

spec fn gives_a_turn(earlier: Driver, later: Driver) -> Bool {
  any pin: Pin {
    later.picture.is_on_grid(pin)
      and later.state(pin).has_had_turn
      and not earlier.state(pin).has_had_turn
  }
}

proof fn fewer_turns_are_left(earlier: Driver, later: Driver) {
  claim if keeps_turns(earlier, later) { turns_left(later) <= turns_left(earlier) }
  claim if keeps_turns(earlier, later) and gives_a_turn(earlier, later) {
    turns_left(later) < turns_left(earlier)
  }

  if keeps_turns(earlier, later) {
    prove every row in 0..later.picture.height {
      turns_left_in_row(later, row) <= turns_left_in_row(earlier, row)
    }

    prove every pin: Pin {
      if later.picture.is_on_grid(pin)
          and later.state(pin).has_had_turn
          and not earlier.state(pin).has_had_turn {
        turns_left(later) < turns_left(earlier)
      }
    } by {
      sum_is_less(
        later.picture.width,
        pin.column,
        column => turns_left_at(later, pin.row, column),
        column => turns_left_at(earlier, pin.row, column),
      )
      sum_is_less(
        later.picture.height,
        pin.row,
        row => turns_left_in_row(later, row),
        row => turns_left_in_row(earlier, row),
      )
    }
  }
}

proof fn some_turn_is_taken(driver: Driver) {
  claim every pin: Pin {
    if driver.state(pin).has_had_turn { turns_left(driver) < pin_count(driver) }
  }

  prove every pin: Pin {
    if driver.state(pin).has_had_turn { turns_left(driver) < pin_count(driver) }
  } by {
    sum_is_less(
      driver.picture.width,
      pin.column,
      column => turns_left_at(driver, pin.row, column),
      _ => 1,
    )
    sum_is_less(
      driver.picture.height,
      pin.row,
      row => turns_left_in_row(driver, row),
      _ => driver.picture.width,
    )
  }
}

// No more is held against the pin than before, so it's due on any reading that it would have been,
// unless that reading lists it on a report.
spec fn is_no_worse(earlier: PinState, later: PinState) -> Bool {
  later.pulses <= earlier.pulses
    and (if later.is_blocked { earlier.is_blocked })
    and if later.is_listed {
      earlier.is_listed and later.was_raised_untouched == earlier.was_raised_untouched
    }
}

// Takes a step. If it passes the pin over, there's less time left to wait.
fn step_past(edit driver: Driver, pin: Pin) {
  claim driver.picture == old driver.picture and readings(driver.picture) <= 1
  claim every Tablet.read returned answer {
    if answer is :sensed(reading)
        and is_readable(reading, driver.picture)
        and (old driver).is_reported(pin)
        and is_untouched(pin, reading) {
      driver.is_listed(pin) and not (old driver).is_listed(pin)
    }
  }

  claim if is_passed_over(old driver, pin) {
    is_no_worse((old driver).state(pin), driver.state(pin))
  }

  claim if is_passed_over(old driver, pin) {
    readings(driver.picture) + wait_left(driver, pin) <= wait_left(old driver, pin)
  }

  spec earlier = driver
  _ = driver.step() catch _ {}
  proof fewer_turns_are_left(earlier, driver)
  proof some_turn_is_taken(driver)
  spec has_reading = was_read(driver.picture)
  spec is_passed = has_reading and is_passed_over(earlier, pin)
  spec is_new_round =
    last Tablet.read returned :sensed(reading) and earlier.is_round_over_on(reading)
  prove readings(driver.picture) == if has_reading { 1 } else { 0 }

  // Only a new round takes a turn back.
  prove every other: Pin {
    if earlier.state(other).has_had_turn and not driver.state(other).has_had_turn {
      has_reading and is_new_round
    }
  }

  prove if not has_reading or not is_new_round { keeps_turns(earlier, driver) }

  // The pin is due, so there was a pulse.
  prove if is_passed {
    last Tablet.read returned :sensed(reading) and earlier.is_due_on(pin, reading)
  }

  prove if is_passed {
    last Tablet.pulse(pulse) returned _ and not is_driven(pulse, pin)
  }

  // It's due and wasn't pulsed, so it's neither blocked nor listed.
  prove if is_passed {
    not driver.state(pin).is_blocked and not driver.is_listed(pin)
  }

  prove if is_passed { driver.state(pin).pulses <= earlier.state(pin).pulses }

  // A round only ends once the pin has had its turn.
  prove if is_passed and is_new_round {
    earlier.state(pin).has_had_turn and not driver.state(pin).has_had_turn
  }

  // Within a round, a pulse is either a repeat, which can't follow another, or some pin's turn.
  prove if is_passed and not is_new_round {
    earlier.state(pin).has_had_turn == driver.state(pin).has_had_turn
  }

  prove if is_passed and driver.is_after_repeat() { not earlier.is_after_repeat() }
  prove if last Tablet.pulse(pulse) returned _
      and not is_new_round
      and not driver.is_after_repeat() {
    any first: Pin {
      is_driven(pulse, first) and not earlier.state(first).has_had_turn
    }
  }

  prove every other: Pin {
    if last Tablet.pulse(pulse) returned _ and is_driven(pulse, other) {
      driver.picture.is_on_grid(other) and driver.state(other).has_had_turn
    }
  }

  prove if is_passed and not is_new_round and not driver.is_after_repeat() {
    gives_a_turn(earlier, driver)
  }
}
