// The longer claims of `Driver.step`, in the order that it gives them. None of this runs.
//
// Each is about the tablet's calls in one step. `earlier` is the driver before that step, and
// `later` is the driver after it.

part of pingraph

// `:pulsed` holds the pulse that the tablet confirmed, and any other answer means none was sent.
pub spec fn tells_what_it_sent(progress: Progress) -> Bool {
  if progress is :pulsed(pulse) {
    last Tablet.pulse(sent) returned :sent and sent == pulse
  } else {
    Tablet.pulse never called
  }
}

// There's work left, and all of it is under a finger and has been tried.
pub spec fn only_waits_for_fingers(earlier: Driver, later: Driver) -> Bool {
  last Tablet.read returned :sensed(reading)
    and (any pin: Pin { later.is_unfinished(pin) })
    and every pin: Pin {
      if reading.raised.has(pin) != later.picture.has(pin) and not later.is_listed(pin) {
        reading.touching.has(pin) and earlier.state(pin).is_blocked
      }
    }
}

// The faults are just the listed pins, including those that this picture happens to agree with.
pub spec fn has_just_the_listed_pins(faults: [Fault], later: Driver) -> Bool {
  (every fault in faults { later.is_accurate(fault) }) and every pin: Pin {
    if later.is_listed(pin) { is_among(pin, faults) }
  }
}

// Of the pins that it may start from, the pulse included one that's nearest to the hand. It's a
// repeat just if that pin had had its turn.
pub spec fn started_from_nearest_allowed(earlier: Driver, later: Driver) -> Bool {
  last Tablet.pulse(pulse) returned _
    and last Tablet.read returned :sensed(reading)
    and any first: Pin {
      is_driven(pulse, first)
        and earlier.may_start_on(first, reading)
        and later.is_after_repeat() == earlier.has_had_turn_on(first, reading)
        and every other: Pin {
          if earlier.may_start_on(other, reading) { later.is_as_near(first, other) }
        }
    }
}

// The last pulse included a pin that was due on the last reading, and no due pin was nearer.
pub spec fn included_nearest(earlier: Driver, later: Driver) -> Bool {
  last Tablet.pulse(pulse) returned _
    and last Tablet.read returned :sensed(reading)
    and any first: Pin {
      is_driven(pulse, first) and earlier.is_due_on(first, reading) and every other: Pin {
        if earlier.is_due_on(other, reading) { later.is_as_near(first, other) }
      }
    }
}

// A pin is only newly listed on a reading that shows no finger on it, then or since the last one.
// Unless it was reported, it has had its three pulses, and that reading shows it wrong.
pub spec fn only_lists_with_cause(earlier: Driver, later: Driver) -> Bool {
  every pin: Pin {
    if later.is_listed(pin) and not earlier.is_listed(pin) {
      last Tablet.read returned :sensed(reading)
        and is_untouched(pin, reading)
        and (earlier.is_reported(pin)
          or (earlier.state(pin).pulses == 3 and reading.raised.has(pin) != later.picture.has(pin)))
    }
  }
}

// A reading that shows a reported pin untouched lists it as it shows it, and uses up the report.
pub spec fn lists_reported_pins(earlier: Driver, later: Driver) -> Bool {
  every pin: Pin {
    if earlier.is_reported(pin)
        and last Tablet.read returned :sensed(reading)
        and is_readable(reading, later.picture)
        and is_untouched(pin, reading) {
      later.is_listed(pin)
        and later.state(pin).is_raised == reading.raised.has(pin)
        and not later.is_reported(pin)
    }
  }
}

// A pin only comes off the list on a reading that shows no finger on it, then or since the last
// one, and shows it the other way from the last such reading.
pub spec fn only_unlists_pins_that_moved(earlier: Driver, later: Driver) -> Bool {
  every pin: Pin {
    if earlier.is_listed(pin) and not later.is_listed(pin) {
      last Tablet.read returned :sensed(reading)
        and is_readable(reading, later.picture)
        and is_untouched(pin, reading)
        and reading.raised.has(pin) != earlier.state(pin).was_raised_untouched
    }
  }
}

// A pin is taken to be where the last reading that arrived showed it, even after a pulse.
pub spec fn pins_follow_the_reading(earlier: Driver, later: Driver) -> Bool {
  every pin: Pin {
    if last Tablet.read returned :sensed(reading) and is_readable(reading, later.picture) {
      later.state(pin).is_raised == reading.raised.has(pin)
    } else {
      later.state(pin).is_raised == earlier.state(pin).is_raised
    }
  }
}

pub spec fn hand_follows_the_reading(earlier: Driver, later: Driver) -> Bool {
  every pin: Pin {
    if last Tablet.read returned :sensed(reading) and is_readable(reading, later.picture) {
      later.is_hand_on(pin) == earlier.is_felt(pin, reading)
    } else {
      later.is_hand_on(pin) == earlier.is_hand_on(pin)
    }
  }
}
