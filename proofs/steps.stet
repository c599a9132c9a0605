// Each of these takes one step, and claims just what one proof in proved.stet needs of it.
//
// They all run the same call, but the prover needs them apart. Its search reaches its limit if
// those rules call `step` directly, and also if the first two are made into one function.

part of proved

// For rules 4 and 7. It says what the step does to one pin's count of pulses.
fn step_counting_pulses(edit driver: Driver, pin: Pin) {
  claim Tablet.read.calls.size == 1 and driver.picture == old driver.picture
  claim if driver.is_reported(pin) { (old driver).is_reported(pin) }
  claim driver.state(pin).pulses
    <= confirmed_pulses(pin)
      + if first_reading_is_lost_or_touched(pin) { 0 } else { (old driver).state(pin).pulses }
  claim if driver.is_listed(pin) and not (old driver).is_listed(pin) {
    not first_reading_is_lost_or_touched(pin)
      and ((old driver).is_reported(pin) or (old driver).state(pin).pulses == 3)
  }

  _ = driver.step() catch _ {}
  prove if last Tablet.read returned :sensed(reading) {
    first_reading_is_lost_or_touched(pin) == (reading.touching.has(pin) or reading.touched.has(pin))
  } else {
    first_reading_is_lost_or_touched(pin)
  }

  prove if last Tablet.pulse(pulse) returned :sent and is_driven(pulse, pin) {
    confirmed_pulses(pin) >= 1
  }
}

// For rule 13. It says what the step does to one pin's warning.
fn step_tracking_warning(edit driver: Driver, pin: Pin, is_up: Bool) {
  spec was = (old driver).state(pin)

  claim Tablet.read.calls.size == 1 and driver.picture == old driver.picture
  claim if driver.is_listed(pin) { is_never_pulsed(pin) }
  claim if stays_put(pin, is_up, driver.picture)
      and first_reading_shows_untouched(pin, driver.picture) {
    driver.state(pin).was_raised_untouched == is_up
  }

  claim if stays_put(pin, is_up, driver.picture)
      and was.is_listed
      and was.was_raised_untouched == is_up {
    driver.is_listed(pin) and driver.state(pin).was_raised_untouched == is_up
  }

  _ = driver.step() catch _ {}
  prove first_reading_shows_untouched(pin, driver.picture)
    == (last Tablet.read returned :sensed(reading)
      and is_readable(reading, driver.picture)
      and is_untouched(pin, reading))
  prove if last Tablet.pulse(pulse) returned _ and is_driven(pulse, pin) {
    last Tablet.read returned :sensed(reading) and (old driver).is_due_on(pin, reading)
  }

  prove if last Tablet.pulse(pulse) returned _ and is_driven(pulse, pin) {
    not driver.is_listed(pin)
  }
}

// For rule 6. With no finger and no lost call, it completes or uses up one of some pin's pulses.
fn step_tracking_progress(edit driver: Driver) -> Progress {
  claim driver.picture == old driver.picture
  claim if is_undisturbed(driver.picture) {
    succeeds
      and (result is :complete(_) or (result is :pulsed(_) and has_advanced(old driver, driver)))
  }

  spec earlier = driver
  progress = driver.step()

  // Counts only start over on a touch, a lost reading or a step that sends no pulse.
  prove every pin: Pin {
    if is_undisturbed(driver.picture) and progress is :pulsed(_) {
      earlier.state(pin).pulses <= driver.state(pin).pulses
    }
  }

  prove every pin: Pin {
    if is_undisturbed(driver.picture) and progress is :pulsed(pulse) and is_driven(pulse, pin) {
      driver.picture.is_on_grid(pin) and earlier.state(pin).pulses < driver.state(pin).pulses
    }
  }

  progress
}

// For rule 8. If the step passes the pin over, there's less time left to wait.
fn step_tracking_wait(edit driver: Driver, pin: Pin) {
  claim driver.picture == old driver.picture and readings(driver.picture) <= 1
  claim every Tablet.read returned answer {
    if answer is :sensed(reading)
        and is_readable(reading, driver.picture)
        and (old driver).is_reported(pin)
        and is_untouched(pin, reading) {
      driver.is_listed(pin) and not (old driver).is_listed(pin)
    }
  }

  claim if is_passed_over(old driver, pin) {
    is_no_worse((old driver).state(pin), driver.state(pin))
  }

  claim if is_passed_over(old driver, pin) {
    readings(driver.picture) + wait_left(driver, pin) <= wait_left(old driver, pin)
  }

  spec earlier = driver
  _ = driver.step() catch _ {}
  proof fewer_turns_are_left(earlier, driver)
  proof some_turn_is_taken(driver)
  spec has_reading = was_read(driver.picture)
  spec is_passed = has_reading and is_passed_over(earlier, pin)
  spec is_new_round =
    last Tablet.read returned :sensed(reading) and earlier.is_round_over_on(reading)
  prove readings(driver.picture) == if has_reading { 1 } else { 0 }

  // Only a new round takes a turn back.
  prove every other: Pin {
    if earlier.state(other).has_had_turn and not driver.state(other).has_had_turn {
      has_reading and is_new_round
    }
  }

  prove if not has_reading or not is_new_round { keeps_turns(earlier, driver) }

  // The pin is due, so there was a pulse.
  prove if is_passed {
    last Tablet.read returned :sensed(reading) and earlier.is_due_on(pin, reading)
  }

  prove if is_passed {
    last Tablet.pulse(pulse) returned _ and not is_driven(pulse, pin)
  }

  // It's due and wasn't pulsed, so it's neither blocked nor listed.
  prove if is_passed {
    not driver.state(pin).is_blocked and not driver.is_listed(pin)
  }

  prove if is_passed { driver.state(pin).pulses <= earlier.state(pin).pulses }

  // A round only ends once the pin has had its turn.
  prove if is_passed and is_new_round {
    earlier.state(pin).has_had_turn and not driver.state(pin).has_had_turn
  }

  // Within a round, a pulse is either a repeat, which can't follow another, or some pin's turn.
  prove if is_passed and not is_new_round {
    earlier.state(pin).has_had_turn == driver.state(pin).has_had_turn
  }

  prove if is_passed and driver.is_after_repeat() { not earlier.is_after_repeat() }
  prove if last Tablet.pulse(pulse) returned _
      and not is_new_round
      and not driver.is_after_repeat() {
    any first: Pin {
      is_driven(pulse, first) and not earlier.state(first).has_had_turn
    }
  }

  prove every other: Pin {
    if last Tablet.pulse(pulse) returned _ and is_driven(pulse, other) {
      driver.picture.is_on_grid(other) and driver.state(other).has_had_turn
    }
  }

  prove if is_passed and not is_new_round and not driver.is_after_repeat() {
    gives_a_turn(earlier, driver)
  }
}
