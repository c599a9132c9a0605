// The terms that the driver's claims are written in. None of this runs.

part of pingraph

// The tablet's latest reading arrived, and was the right size.
pub spec fn was_read(grid: Bitmap) -> Bool {
  last Tablet.read returned :sensed(reading) and is_readable(reading, grid)
}

pub spec fn was_confirmed() -> Bool { last Tablet.pulse returned :sent }

// The reading is of a tablet that's the grid's size.
pub spec fn is_readable(reading: Reading, grid: Bitmap) -> Bool {
  reading.raised.is_same_size(grid)
    and reading.touching.is_same_size(grid)
    and reading.touched.is_same_size(grid)
}

// Every pin that the pulse drives is on the grid, is wrong, and is sent where the picture wants it.
pub spec fn only_corrects(pulse: Pulse, raised: Bitmap, picture: Bitmap) -> Bool {
  every pin: Pin {
    if is_driven(pulse, pin) {
      picture.is_on_grid(pin)
        and raised.has(pin) != picture.has(pin)
        and picture.has(pin) == (pulse.direction is :raise)
    }
  }
}

// Every pin matches the picture or is listed.
pub spec fn is_accounted_for(raised: Bitmap, picture: Bitmap, faults: [Fault]) -> Bool {
  every pin: Pin { raised.has(pin) == picture.has(pin) or is_among(pin, faults) }
}

// A listed pin is on the grid, and is marked as misleading exactly when it's wrong.
pub spec fn is_marked_truly(faults: [Fault], raised: Bitmap, picture: Bitmap) -> Bool {
  every fault in faults {
    picture.is_on_grid(fault.pin)
      and fault.is_misleading == (raised.has(fault.pin) != picture.has(fault.pin))
  }
}

// The reading shows no finger on the pin, then or since the last one.
pub spec fn is_untouched(pin: Pin, reading: Reading) -> Bool {
  not reading.touching.has(pin) and not reading.touched.has(pin)
}

// One of the faults is about this pin.
pub spec fn is_among(pin: Pin, faults: [Fault]) -> Bool {
  any fault in faults { fault.pin == pin }
}

// `faults()` has the pin.
pub spec fn Driver.is_listed(self, pin: Pin) -> Bool { @state(pin).is_listed }

// The pin has a report standing.
pub spec fn Driver.is_reported(self, pin: Pin) -> Bool { @state(pin).is_reported }

// The pin is listed, and the fault says truly where it was last sensed and whether that's wrong.
pub spec fn Driver.is_accurate(self, fault: Fault) -> Bool {
  @is_listed(fault.pin)
    and fault.is_raised == @state(fault.pin).is_raised
    and fault.is_misleading == (fault.is_raised != @picture.has(fault.pin))
}

// What the driver remembers about a pin.
pub spec fn Driver.state(self, pin: Pin) -> PinState {
  if not @picture.is_on_grid(pin) { return PinState {} }
  history = @histories.get(@picture.word_of(pin)) else return PinState {}
  history.pin(pin.column % 64)
}

pub spec fn Driver.state_on_reading(self, pin: Pin, reading: Reading) -> PinState {
  sensed = Sensed {
    is_raised: reading.raised.has(pin),
    is_touched_now: reading.touching.has(pin),
    was_touched: reading.touched.has(pin),
  }

  @state(pin).observed(@picture.has(pin), sensed)
}

pub spec fn Driver.state_after_step(self, pin: Pin) -> PinState {
  if last Tablet.read returned :sensed(reading) and is_readable(reading, @picture) {
    seen = @state_on_reading(pin, reading)
    ready = if @is_round_over_on(reading) { seen.in_new_round() } else { seen }
    if Tablet.pulse never called {
      ready.with_pulses_reset_if_in_place(@picture.has(pin))
    } else if last Tablet.pulse(pulse) returned _ and is_driven(pulse, pin) {
      ready.pulsed(was_confirmed())
    } else {
      ready
    }
  } else {
    @state(pin).with_pulses_reset()
  }
}

// The driver has taken its picture as a new one. Each pin that's now wanted the other way has a
// fresh three pulses and isn't blocked, no pin was listed or unlisted, and nothing else that a step
// goes by has changed.
pub spec fn Driver.is_retargeted_from(self, earlier: Driver) -> Bool {
  @picture.is_same_size(earlier.picture)
    and @hand == earlier.hand
    and @pin_limit == earlier.pin_limit
    and @was_repeat == earlier.was_repeat
    and (every pin: Pin { @is_listed(pin) == earlier.is_listed(pin) })
    and every pin: Pin {
      was = earlier.state(pin)
      @state(pin)
        == if @picture.has(pin) == earlier.picture.has(pin) { was } else { was.retargeted() }
    }
}

pub spec fn Driver.is_hand_on(self, pin: Pin) -> Bool { @hand.covers(pin) }

// The dot is on the sheet, and some pin of the hand covers it.
pub spec fn Driver.is_under_hand(self, dot: Dot) -> Bool {
  @sheet.is_on_grid(dot) and @view.is_under(@hand, @picture, dot)
}

pub spec fn Driver.is_spot(self, spot: Dot) -> Bool {
  @is_under_hand(spot) and every dot: Dot {
    if @is_under_hand(dot) { is_preferred(@sheet, spot, dot) }
  }
}

// Where this reading puts the hand: on the pins that are touched now, or else on those that were
// touched since the last reading, or else where it was.
pub spec fn Driver.is_felt(self, pin: Pin, reading: Reading) -> Bool {
  if not reading.touching.is_blank() { return reading.touching.has(pin) }
  if not reading.touched.is_blank() { return reading.touched.has(pin) }
  @is_hand_on(pin)
}

pub spec fn Driver.is_unfinished(self, pin: Pin) -> Bool {
  @state(pin).is_unfinished(@picture.has(pin))
}

spec fn Driver.is_due(self, pin: Pin) -> Bool { @state(pin).is_due(@picture.has(pin)) }

// After this reading, the pin is wrong, and is neither listed nor blocked.
pub spec fn Driver.is_due_on(self, pin: Pin, reading: Reading) -> Bool {
  @state_on_reading(pin, reading).is_due(@picture.has(pin))
}

// The pin is due, and hasn't had its turn.
spec fn Driver.is_owed(self, pin: Pin) -> Bool { @is_due(pin) and not @state(pin).has_had_turn }

// This reading leaves no due pin that hasn't had its turn, so a new round begins.
pub spec fn Driver.is_round_over_on(self, reading: Reading) -> Bool {
  every pin: Pin {
    if @is_due_on(pin, reading) { @state(pin).has_had_turn }
  }
}

// The pin has had its turn, in a round that this reading doesn't end.
pub spec fn Driver.has_had_turn_on(self, pin: Pin, reading: Reading) -> Bool {
  @state(pin).has_had_turn and not @is_round_over_on(reading)
}

// The last pulse started from a pin that had already had its turn.
pub spec fn Driver.is_after_repeat(self) -> Bool { @was_repeat }

// A pulse may start from any due pin, but after a repeat only from one that hasn't had its turn.
pub spec fn Driver.may_start_on(self, pin: Pin, reading: Reading) -> Bool {
  @is_due_on(pin, reading) and not (@was_repeat and @has_had_turn_on(pin, reading))
}

spec fn Driver.may_start(self, pin: Pin) -> Bool {
  if @was_repeat { @is_owed(pin) } else { @is_due(pin) }
}

// The hand is at least as near to `pin` as it is to `other`, in a straight line.
pub spec fn Driver.is_as_near(self, pin: Pin, other: Pin) -> Bool { @hand.is_as_near(pin, other) }
