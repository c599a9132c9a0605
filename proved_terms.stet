// The terms that the rules in proved.stet are written in. None of this runs.
//
// Those about readings and pulses cover just the calls that one function makes, which is the one
// whose claim uses them.

part of proved

// The first reading showed a finger on the pin, or was lost and so may have. This isn't the
// opposite of the next, since a reading of the wrong size can be neither.
spec fn first_reading_is_lost_or_touched(pin: Pin) -> Bool {
  if Tablet.read.calls.first()?.result is some(:sensed(reading)) {
    reading.touching.has(pin) or reading.touched.has(pin)
  } else {
    true
  }
}

// The first reading arrived, was the right size, and showed no finger on the pin.
spec fn first_reading_shows_untouched(pin: Pin, grid: Bitmap) -> Bool {
  Tablet.read.calls.first()?.result is some(:sensed(reading))
    and is_readable(reading, grid)
    and is_untouched(pin, reading)
}

// The first reading showed the pin where the picture wants it.
spec fn first_reading_shows_in_place(pin: Pin, picture: Bitmap) -> Bool {
  Tablet.read.calls.first()?.result is some(:sensed(reading))
    and reading.raised.has(pin) == picture.has(pin)
}

// How many readings arrived, and were the right size.
spec fn readings(grid: Bitmap) -> Int {
  Tablet.read.calls.count(call => {
    call.result is some(:sensed(reading)) and is_readable(reading, grid)
  })
}

// Every reading arrived and showed no finger, and every pulse was confirmed.
spec fn is_undisturbed(grid: Bitmap) -> Bool {
  (every Tablet.read returned answer {
    answer is :sensed(reading)
      and is_readable(reading, grid)
      and reading.touching.is_blank()
      and reading.touched.is_blank()
  }) and every Tablet.pulse returned answer { answer is :sent }
}

// Each reading that arrived showed a finger on the pin.
spec fn is_always_touched(pin: Pin, grid: Bitmap) -> Bool {
  every Tablet.read returned answer {
    if answer is :sensed(reading) and is_readable(reading, grid) { not is_untouched(pin, reading) }
  }
}

// Each reading that showed the pin untouched showed it this way.
spec fn stays_put(pin: Pin, is_up: Bool, grid: Bitmap) -> Bool {
  every Tablet.read returned answer {
    if answer is :sensed(reading) and is_readable(reading, grid) and is_untouched(pin, reading) {
      reading.raised.has(pin) == is_up
    }
  }
}

spec fn confirmed_pulses(pin: Pin) -> Int {
  Tablet.pulse.calls.count(call => call.result is some(:sent) and is_driven(call.args.pulse, pin))
}

spec fn is_never_pulsed(pin: Pin) -> Bool {
  every Tablet.pulse(pulse) returned _ { not is_driven(pulse, pin) }
}

// Each reading that arrived showed the pin due, and no pulse selected it.
spec fn is_passed_over(driver: Driver, pin: Pin) -> Bool {
  (every Tablet.read returned answer {
    if answer is :sensed(reading) and is_readable(reading, driver.picture) {
      driver.is_due_on(pin, reading)
    }
  }) and every Tablet.pulse(pulse) returned _ { not is_driven(pulse, pin) }
}

// Some call is a report that names the pin, and has all its pins on the grid.
spec fn reports(calls: [Call], pin: Pin, grid: Bitmap) -> Bool {
  any call in calls {
    call is :report(pins) and pins.has(pin) and every named in pins { grid.is_on_grid(named) }
  }
}
