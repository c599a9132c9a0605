// What the driver remembers about one pin, and how each event changes it. The claims are written in
// these terms. The code does the same to 64 pins at once, in history.stet, and shares none of this.

pub module

pub spec data PinState {
  // As last sensed.
  is_raised: Bool = false,
  // As last sensed with no finger on it, then or since the reading before.
  was_raised_untouched: Bool = false,
  // The confirmed pulses that are held against the pin, up to three.
  pulses: Int = 0,
  // Pulsed, and every reading since has shown it wrong with a finger on it.
  is_blocked: Bool = false,
  is_listed: Bool = false,
  // Reported as stuck, and not listed yet.
  is_reported: Bool = false,
  // A pulse of this round selected it, whether or not the tablet confirmed that pulse.
  has_had_turn: Bool = false,
}

// What one reading says of a pin.
pub spec data Sensed { is_raised: Bool, is_touched_now: Bool, was_touched: Bool }

pub spec fn PinState.observed(self, is_wanted: Bool, sensed: Sensed) -> PinState {
  is_wrong = sensed.is_raised != is_wanted
  has_finger = sensed.is_touched_now or sensed.was_touched
  pulses = if has_finger { 0 } else { @pulses }
  PinState {
    is_raised: sensed.is_raised,
    was_raised_untouched: if has_finger { @was_raised_untouched } else { sensed.is_raised },
    pulses,
    is_blocked: @is_blocked and is_wrong and sensed.is_touched_now,
    is_listed: (@is_listed and (has_finger or sensed.is_raised == @was_raised_untouched))
      or (is_wrong and pulses == 3)
      or (@is_reported and not has_finger),
    is_reported: @is_reported and has_finger,
    has_had_turn: @has_had_turn,
  }
}

// Any pulse is the pin's turn, but it's only held against the pin if the tablet confirmed it.
pub spec fn PinState.pulsed(self, is_confirmed: Bool) -> PinState {
  if not is_confirmed { return PinState { ..self, has_had_turn: true } }
  PinState { ..self, pulses: min(@pulses + 1, 3), is_blocked: true, has_had_turn: true }
}

pub spec fn PinState.in_new_round(self) -> PinState { PinState { ..self, has_had_turn: false } }

// The pin gets a fresh three pulses, as it does when a lost reading may have shown a finger.
pub spec fn PinState.with_pulses_reset(self) -> PinState { PinState { ..self, pulses: 0 } }

// A step completed or waited, so the pulses that put a pin in place are no longer held against it.
pub spec fn PinState.with_pulses_reset_if_in_place(self, is_wanted: Bool) -> PinState {
  if @is_raised == is_wanted { @with_pulses_reset() } else { self }
}

// The picture now wants the pin the other way.
pub spec fn PinState.retargeted(self) -> PinState {
  PinState { ..self, pulses: 0, is_blocked: false }
}

// A report named the pin, which changes nothing if it's listed.
pub spec fn PinState.reported(self) -> PinState {
  if @is_listed { self } else { PinState { ..self, is_reported: true } }
}

// The tablet was cleaned, so nothing from before is held against the pin.
pub spec fn PinState.with_faults_forgotten(self) -> PinState {
  PinState { ..self, pulses: 0, is_listed: false, is_reported: false }
}

// The pin still has to move.
pub spec fn PinState.is_unfinished(self, is_wanted: Bool) -> Bool {
  @is_raised != is_wanted and not @is_listed
}

// The pin is worth a pulse now.
pub spec fn PinState.is_due(self, is_wanted: Bool) -> Bool {
  @is_unfinished(is_wanted) and not @is_blocked
}
