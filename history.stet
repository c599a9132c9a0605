// What the driver remembers about the 64 pins of one word. Each field has a bit for each pin, so
// every rule here is applied to all of them at once.

import ./pin_state { PinState, Sensed }

pub type History {
  // As last sensed.
  pub readonly raised: u64 = 0,
  // As last sensed with no finger on the pin, then or since the reading before.
  raised_untouched: u64 = 0,
  // Pulsed in vain, and under a finger ever since.
  blocked: u64 = 0,
  // Pulsed at least this often since its count was last reset. A pulse that works counts too, until
  // a step completes or waits, or pins that keep slipping back could use up every pulse forever.
  pulsed_once: u64 = 0,
  pulsed_twice: u64 = 0,
  pulsed_thrice: u64 = 0,
  // Found wrong after three such pulses, or listed on a report, and not seen to move since,
  // except under a finger.
  pub readonly listed: u64 = 0,
  // Reported as stuck, and not listed yet.
  pub readonly reported: u64 = 0,
  // Selected by a pulse of this round.
  pub readonly had_turn: u64 = 0,
}
  // Listing a pin uses up its report.
  claim @reported & @listed == 0

pub fn History.new() -> History {
  claim every bit in 0..64 { result.pin(bit) == PinState {} }

  History {}
}

// Takes in a reading.
pub inline fn History.observe(edit self, wanted: u64, raised: u64, touching: u64, touched: u64) {
  claim every bit in 0..64 {
    sensed = sensed_bit(raised, touching, touched, bit)
    @pin(bit) == (old self).pin(bit).observed(has_bit(wanted, bit), sensed)
  }

  wrong = raised ^ wanted
  felt = touching | touched
  @reset_pulses(felt)

  // A stuck pin can give under a finger and spring back, so only an untouched one counts as moved.
  moved = (raised ^ @raised_untouched) & ~felt
  @raised_untouched ^= moved

  // A touched pin is never declared broken, so its report waits for the finger to go.
  @listed = (@listed & ~moved) | (@pulsed_thrice & wrong) | (@reported & ~felt)
  @reported &= felt
  @blocked &= touching & wrong
  @raised = raised
}

// The pins have had their turn. If the pulse was confirmed they also count as blocked from now,
// until a reading shows that they moved or have no finger on.
pub inline fn History.record_pulse(edit self, selected: u64, is_confirmed: Bool) {
  claim every bit in 0..64 {
    was = (old self).pin(bit)
    @pin(bit) == if has_bit(selected, bit) { was.pulsed(is_confirmed) } else { was }
  }

  @had_turn |= selected
  if not is_confirmed { return }
  @blocked |= selected
  @pulsed_thrice |= @pulsed_twice & selected
  @pulsed_twice |= @pulsed_once & selected
  @pulsed_once |= selected
}

pub inline fn History.start_round(edit self) {
  claim every bit in 0..64 { @pin(bit) == (old self).pin(bit).in_new_round() }

  @had_turn = 0
}

// Stops holding earlier pulses against these pins.
pub inline fn History.reset_pulses(edit self, pins: u64) {
  claim every bit in 0..64 {
    was = (old self).pin(bit)
    @pin(bit) == if has_bit(pins, bit) { was.with_pulses_reset() } else { was }
  }

  @pulsed_once &= ~pins
  @pulsed_twice &= ~pins
  @pulsed_thrice &= ~pins
}

pub inline fn History.reset_pulses_if_in_place(edit self, wanted: u64) {
  claim every bit in 0..64 {
    @pin(bit) == (old self).pin(bit).with_pulses_reset_if_in_place(has_bit(wanted, bit))
  }

  @reset_pulses(~(@raised ^ wanted))
}

// These pins have a new place to go, so earlier pulses aren't held against them. They keep their
// turns, or one that blinks could take every pulse.
pub inline fn History.retarget(edit self, changed: u64) {
  claim every bit in 0..64 {
    was = (old self).pin(bit)
    @pin(bit) == if has_bit(changed, bit) { was.retargeted() } else { was }
  }

  @blocked &= ~changed
  @reset_pulses(changed)
}

// A pin that's already listed takes no report, or that would list it again once it had moved.
pub inline fn History.report(edit self, bit: Int) {
  proved require 0 <= bit < 64
  claim every other in 0..64 {
    was = (old self).pin(other)
    @pin(other) == if other == bit { was.reported() } else { was }
  }

  @reported |= (u64(1) << bit) & ~@listed
}

pub inline fn History.forget_faults(edit self) {
  claim every bit in 0..64 { @pin(bit) == (old self).pin(bit).with_faults_forgotten() }

  @reset_pulses(u64.max_value())
  @listed = 0
  @reported = 0
}

// The pins that are listed, or whose reports still stand.
pub inline fn History.suspect(self) -> u64 { @listed | @reported }

// The pins that still have to move.
pub inline fn History.unfinished(self, wanted: u64) -> u64 { (@raised ^ wanted) & ~@listed }

// The unfinished pins that are worth a pulse now.
pub inline fn History.due(self, wanted: u64) -> u64 { @unfinished(wanted) & ~@blocked }

// The due pins that haven't had their turn.
pub inline fn History.owed(self, wanted: u64) -> u64 { @due(wanted) & ~@had_turn }

// What the bits say about one pin.
pub spec fn History.pin(self, bit: Int) -> PinState {
  opaque

  claim 0 <= result.pulses <= 3
  claim result.is_raised == has_bit(@raised, bit) and result.is_listed == has_bit(@listed, bit)
  claim result.was_raised_untouched == has_bit(@raised_untouched, bit)
  claim result.is_blocked == has_bit(@blocked, bit)
  claim result.is_reported == has_bit(@reported, bit)
  claim not (result.is_reported and result.is_listed)
  claim result.has_had_turn == has_bit(@had_turn, bit)

  pulses = if has_bit(@pulsed_thrice, bit) {
    3
  } else if has_bit(@pulsed_twice, bit) {
    2
  } else if has_bit(@pulsed_once, bit) {
    1
  } else {
    0
  }

  PinState {
    is_raised: has_bit(@raised, bit),
    was_raised_untouched: has_bit(@raised_untouched, bit),
    pulses,
    is_blocked: has_bit(@blocked, bit),
    is_listed: has_bit(@listed, bit),
    is_reported: has_bit(@reported, bit),
    has_had_turn: has_bit(@had_turn, bit),
  }
}

pub spec fn sensed_bit(raised: u64, touching: u64, touched: u64, bit: Int) -> Sensed {
  Sensed {
    is_raised: has_bit(raised, bit),
    is_touched_now: has_bit(touching, bit),
    was_touched: has_bit(touched, bit),
  }
}
