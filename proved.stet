// Rules that span many calls. Each function here uses a real Driver as a program would, and is
// proved for any tablet. They're only for the prover, and nothing calls them.

part proofs/finishing, proofs/turns

import ./bitmap { Bitmap, Pin }
import ./hand { squared_length }
import ./pin_state { PinState }
import ./pingraph { Driver, PinLimit, Progress, is_among, is_readable, is_untouched, was_read }
import ./simulator  // So that the claim about who uses the Tablet is checked against it too.
import ./tablet { Tablet, is_driven }

pub type Call = step | forget_faults | report(List<Pin>) | change(Change)

// The calls that can change the picture.
pub type Change = show(Bitmap) | open(Bitmap) | zoom(Int) | pan(Int, Int) | show_overview

// Opening, zooming and panning never list or unlist a pin. Each just gives the driver a new
// picture.
fn make(edit driver: Driver, change: Change) {
  claim driver.is_retargeted_from(old driver)

  match change {
    :show(picture) => driver.show(picture) catch _ {}
    :open(sheet) => driver.open(sheet)
    :zoom(scale) => driver.zoom(scale) catch _ {}
    :pan(rows, columns) => _ = driver.pan(rows, columns)
    :show_overview => driver.show_overview()
  }
}

// A pin that a finger blocked is never declared broken. Take any driver, whatever it has been
// through, whose next reading shows that a finger was on a pin, or is lost. Whatever calls follow,
// that pin is only newly listed once the tablet has confirmed three new pulses to it, unless it's
// reported.
pub fn after_a_touch(edit driver: Driver, pin: Pin, calls: [Call]) uses Tablet {
  claim if began_with_a_touch(pin) and driver.is_listed(pin) and not (old driver).is_listed(pin) {
    confirmed_pulses(pin) >= 3
      or (old driver).is_reported(pin)
      or reports(calls, pin, old driver.picture)
  }

  step_watching(edit driver, pin)
  carry_on(edit driver, pin, calls)
}

// A pin is never blamed for what happened before a cleaning. Take any driver, whatever it has been
// through, and forget its faults. Whatever calls follow, a pin is only listed once the tablet has
// confirmed three new pulses to it, or it has been reported since.
pub fn after_a_cleaning(edit driver: Driver, pin: Pin, calls: [Call]) uses Tablet {
  claim if driver.is_listed(pin) {
    confirmed_pulses(pin) >= 3 or reports(calls, pin, old driver.picture)
  }

  driver.forget_faults()
  carry_on(edit driver, pin, calls)
}

// A pin is never blamed for pulses from before it was seen in a finished picture. Take any driver,
// whatever it has been through, whose next step completes or waits with a pin in place. Whatever
// calls follow, a step only lists that pin anew once the tablet has confirmed three new pulses to
// it, unless it's reported. This returns whether the first step completed or waited, and the last
// one listed the pin.
pub fn after_a_pause(edit driver: Driver, pin: Pin, calls: [Call]) -> Bool uses Tablet {
  claim if result and began_in_place(pin, old driver.picture) {
    confirmed_pulses(pin) >= 3
      or (old driver).is_reported(pin)
      or reports(calls, pin, old driver.picture)
  }

  progress = driver.step() catch _ { return false }
  if progress is :pulsed(_) { return false }
  prove last Tablet.read returned :sensed(reading)
    and began_in_place(pin, old driver.picture)
      == (reading.raised.has(pin) == driver.picture.has(pin))
  spec was_in_place = began_in_place(pin, old driver.picture)
  carry_on(edit driver, pin, calls)
  if lists(driver, pin) { return false }

  // So only the last step can list it.
  prove not driver.is_listed(pin)
  prove if was_in_place { driver.state(pin).pulses <= confirmed_pulses(pin) }
  step_watching(edit driver, pin)

  // Later readings don't change what the first one showed.
  prove was_in_place == began_in_place(pin, old driver.picture)
  lists(driver, pin)
}

// A pin that wasn't reported is never listed without its three pulses. Take a new driver, and any
// calls, which may report other pins or be refused. This returns whether the pin is then listed.
pub fn from_the_start(picture: Bitmap, pin_limit: PinLimit, pin: Pin, calls: [Call]) -> Bool
    uses Tablet {
  claim if result and not reports(calls, pin, picture) { confirmed_pulses(pin) >= 3 }

  var driver = Driver(picture, pin_limit)
  carry_on(edit driver, pin, calls)
  lists(driver, pin)
}

// A report that was accepted is never lost. Take any driver, whatever it has been through, a report
// that it accepts, and any calls up to the first that forgets the faults. The report stands until
// its pin is listed, and only a finger or a lost reading puts that off. This returns whether all of
// the calls were made without listing the pin or forgetting the faults.
pub fn after_a_report(edit driver: Driver, pins: [Pin], pin: Pin, calls: [Call]) -> Bool
    uses Tablet {
  claim if succeeds and result and pins.has(pin) {
    driver.is_reported(pin) and is_always_touched(pin, old driver.picture)
  }

  driver.report_stuck(pins)
  if lists(driver, pin) { return false }
  for call in calls {
    invariant driver.picture.is_same_size(old driver.picture)
    invariant if pins.has(pin) {
      driver.is_reported(pin) and is_always_touched(pin, old driver.picture)
    }

    match call {
      :step => step_with_a_report(edit driver, pin)
      :change(change) => make(edit driver, change)
      :forget_faults => return false
      :report(more) => driver.report_stuck(more) catch _ {}
    }

    if lists(driver, pin) { return false }
  }

  true
}

// Takes a step, and says just what that does to one pin's report.
fn step_with_a_report(edit driver: Driver, pin: Pin) {
  claim driver.picture == old driver.picture
  claim if (old driver).is_reported(pin) and not driver.is_listed(pin) {
    driver.is_reported(pin) and is_always_touched(pin, driver.picture)
  }

  _ = driver.step() catch _ {}
}

// Each reading that arrived showed a finger on the pin.
spec fn is_always_touched(pin: Pin, grid: Bitmap) -> Bool {
  every Tablet.read returned answer {
    if answer is :sensed(reading) and is_readable(reading, grid) { not is_untouched(pin, reading) }
  }
}

// No finger takes a warning away. Take any driver, whatever it has been through, whose next reading
// shows a pin untouched, and any calls up to the first that forgets the faults. If the pin is
// listed after that reading, it stays listed and gets no pulse, for as long as each reading that
// shows it untouched shows it the same way. This returns whether the first step left it listed.
pub fn while_a_pin_stays_put(edit driver: Driver, pin: Pin, is_up: Bool, calls: [Call]) -> Bool
    uses Tablet {
  spec grid = old driver.picture

  claim if result and began_untouched(pin, grid) and stays_put(pin, is_up, grid) {
    driver.is_listed(pin) and is_never_pulsed(pin)
  }

  step_with_a_fault(edit driver, pin, is_up)
  if not lists(driver, pin) { return false }
  for call in calls {
    invariant driver.picture.is_same_size(grid) and Tablet.read.calls.size >= 1
    invariant if began_untouched(pin, grid) and stays_put(pin, is_up, grid) {
      driver.is_listed(pin)
        and driver.state(pin).was_raised_untouched == is_up
        and is_never_pulsed(pin)
    }

    match call {
      :step => step_with_a_fault(edit driver, pin, is_up)
      :change(change) => make(edit driver, change)
      :forget_faults => break
      :report(pins) => driver.report_stuck(pins) catch _ {}
    }
  }

  true
}

// Takes a step, and says just what that does to one pin's warning.
fn step_with_a_fault(edit driver: Driver, pin: Pin, is_up: Bool) {
  spec was = (old driver).state(pin)

  claim Tablet.read.calls.size == 1 and driver.picture == old driver.picture
  claim if driver.is_listed(pin) { is_never_pulsed(pin) }
  claim if stays_put(pin, is_up, driver.picture) and began_untouched(pin, driver.picture) {
    driver.state(pin).was_raised_untouched == is_up
  }

  claim if stays_put(pin, is_up, driver.picture)
      and was.is_listed
      and was.was_raised_untouched == is_up {
    driver.is_listed(pin) and driver.state(pin).was_raised_untouched == is_up
  }

  _ = driver.step() catch _ {}
  prove began_untouched(pin, driver.picture)
    == (last Tablet.read returned :sensed(reading)
      and is_readable(reading, driver.picture)
      and is_untouched(pin, reading))
  prove if last Tablet.pulse(pulse) returned _ and is_driven(pulse, pin) {
    last Tablet.read returned :sensed(reading) and (old driver).is_due_on(pin, reading)
  }

  prove if last Tablet.pulse(pulse) returned _ and is_driven(pulse, pin) {
    not driver.is_listed(pin)
  }
}

// The first reading arrived, and showed no finger on the pin.
spec fn began_untouched(pin: Pin, grid: Bitmap) -> Bool {
  Tablet.read.calls.first()?.result is some(:sensed(reading))
    and is_readable(reading, grid)
    and is_untouched(pin, reading)
}

// Each reading that showed the pin untouched showed it this way.
spec fn stays_put(pin: Pin, is_up: Bool, grid: Bitmap) -> Bool {
  every Tablet.read returned answer {
    if answer is :sensed(reading) and is_readable(reading, grid) and is_untouched(pin, reading) {
      reading.raised.has(pin) == is_up
    }
  }
}

spec fn is_never_pulsed(pin: Pin) -> Bool {
  every Tablet.pulse(pulse) returned _ { not is_driven(pulse, pin) }
}

fn lists(driver: Driver, pin: Pin) -> Bool {
  claim result == driver.is_listed(pin)

  driver.faults().any(fault => fault.pin == pin)
}

// Makes the calls. Only a report, or the pulses that the tablet confirms, can get a pin listed.
fn carry_on(edit driver: Driver, pin: Pin, calls: [Call]) {
  spec grid = old driver.picture
  spec is_reported = (old driver).is_reported(pin) or reports(calls, pin, grid)

  claim if driver.is_reported(pin) { is_reported }
  claim driver.state(pin).pulses <= (old driver).state(pin).pulses + confirmed_pulses(pin)
  claim if driver.is_listed(pin) and not (old driver).is_listed(pin) {
    is_reported or (old driver).state(pin).pulses + confirmed_pulses(pin) >= 3
  }

  for call in calls {
    invariant driver.picture.is_same_size(grid)
    invariant if driver.is_reported(pin) { is_reported }
    invariant driver.state(pin).pulses <= (old driver).state(pin).pulses + confirmed_pulses(pin)

    // A pin that has been listed so far was reported, or has had its three pulses.
    invariant if driver.is_listed(pin) and not (old driver).is_listed(pin) {
      is_reported or (old driver).state(pin).pulses + confirmed_pulses(pin) >= 3
    }

    match call {
      :step => step_watching(edit driver, pin)
      :change(change) => make(edit driver, change)
      :forget_faults => driver.forget_faults()
      :report(pins) => driver.report_stuck(pins) catch _ {}
    }
  }
}

// Takes a step, and says just what that does to one pin, which keeps the proofs above short.
fn step_watching(edit driver: Driver, pin: Pin) {
  claim Tablet.read.calls.size == 1 and driver.picture == old driver.picture
  claim if driver.is_reported(pin) { (old driver).is_reported(pin) }
  claim driver.state(pin).pulses
    <= confirmed_pulses(pin)
      + if began_with_a_touch(pin) { 0 } else { (old driver).state(pin).pulses }
  claim if driver.is_listed(pin) and not (old driver).is_listed(pin) {
    not began_with_a_touch(pin)
      and ((old driver).is_reported(pin) or (old driver).state(pin).pulses == 3)
  }

  _ = driver.step() catch _ {}
  prove if last Tablet.read returned :sensed(reading) {
    began_with_a_touch(pin) == (reading.touching.has(pin) or reading.touched.has(pin))
  } else {
    began_with_a_touch(pin)
  }

  prove if last Tablet.pulse(pulse) returned :sent and is_driven(pulse, pin) {
    confirmed_pulses(pin) >= 1
  }
}

// Some call is a report that names the pin, and has all its pins on the grid.
spec fn reports(calls: [Call], pin: Pin, grid: Bitmap) -> Bool {
  any call in calls {
    call is :report(pins) and pins.has(pin) and every named in pins { grid.is_on_grid(named) }
  }
}

// The first reading showed a finger on the pin, or was lost and so may have.
spec fn began_with_a_touch(pin: Pin) -> Bool {
  if Tablet.read.calls.first()?.result is some(:sensed(reading)) {
    reading.touching.has(pin) or reading.touched.has(pin)
  } else {
    true
  }
}

// The first reading showed the pin where the picture wants it.
spec fn began_in_place(pin: Pin, picture: Bitmap) -> Bool {
  Tablet.read.calls.first()?.result is some(:sensed(reading))
    and reading.raised.has(pin) == picture.has(pin)
}

spec fn confirmed_pulses(pin: Pin) -> Int {
  Tablet.pulse.calls.count(call => call.result is some(:sent) and is_driven(call.args.pulse, pin))
}

// No line in view vanishes, and none is made up. Take any driver, whatever it has been through. If
// its next step says complete, each pin that isn't listed is up exactly if it covers a raised dot.
pub fn when_complete(edit driver: Driver) -> Progress uses Tablet {
  claim if succeeds and result is :complete(faults) {
    last Tablet.read returned :sensed(reading) and every pin: Pin {
      if reading.raised.is_on_grid(pin) and not is_among(pin, faults) {
        reading.raised.has(pin) == (old driver.view).covers_raised(old driver.sheet, pin)
      }
    }
  }

  driver.step()
}

// Once the hand is lifted, the picture gets finished. Take any driver, whatever it has been
// through. If the tablet answers and feels no finger, it completes within three pulses for each
// pin, however the pins stick or slip.
pub fn after_the_hand_lifts(edit driver: Driver) -> Progress? uses Tablet {
  claim if is_undisturbed(old driver.picture) { result is some(:complete(_)) }
  claim driver.picture == old driver.picture

  for pulses in 0..3 * driver.picture.width * driver.picture.height + 1 {
    invariant if is_undisturbed(driver.picture) {
      0 <= pulses_left(driver) <= 3 * driver.picture.width * driver.picture.height - pulses
    }

    spec earlier = driver
    progress = advance(edit driver) catch _ { return none }
    if progress is not :pulsed(_) { return progress }
    proof fewer_pulses_are_left(earlier, driver)
  }

  none
}

// No pin is held up for ever. Take any driver, whatever it has been through, and any calls up to
// the first that wants the pin the other way or lists it, as a step may do after a report. A pin
// that stays due is passed over on at most four readings for each pin of the grid, whatever the
// hand, the other pins and the rest of the picture do, and whichever answers are lost.
pub fn while_a_pin_is_due(edit driver: Driver, pin: Pin, calls: [Call]) uses Tablet {
  claim if is_passed_over(old driver, pin) {
    readings(old driver.picture) <= 4 * driver.picture.width * driver.picture.height
  }

  is_wanted = driver.picture.has(pin)
  proof some_turn_is_taken(driver)
  for call in calls {
    invariant driver.picture.is_same_size(old driver.picture)
    invariant driver.picture.has(pin) == is_wanted
    invariant if is_passed_over(old driver, pin) {
      is_no_worse((old driver).state(pin), driver.state(pin))
    }

    invariant if is_passed_over(old driver, pin) {
      readings(old driver.picture) + wait_left(driver, pin) <= wait_left(old driver, pin)
    }

    spec earlier = driver
    match call {
      :step => {
        was_listed = lists(driver, pin)
        step_past(edit driver, pin)
        if lists(driver, pin) and not was_listed { return }
      }
      :change(change) => {
        make(edit driver, change)
        if driver.picture.has(pin) != is_wanted { return }
      }
      :forget_faults => driver.forget_faults()
      :report(pins) => driver.report_stuck(pins) catch _ {}
    }

    proof fewer_turns_are_left(earlier, driver)
  }
}

// Each reading that arrived showed the pin due, and no pulse selected it.
spec fn is_passed_over(driver: Driver, pin: Pin) -> Bool {
  (every Tablet.read returned answer {
    if answer is :sensed(reading) and is_readable(reading, driver.picture) {
      driver.is_due_on(pin, reading)
    }
  }) and every Tablet.pulse(pulse) returned _ { not is_driven(pulse, pin) }
}

// How many readings arrived, and were the right size.
spec fn readings(grid: Bitmap) -> Int {
  Tablet.read.calls.count(call => {
    call.result is some(:sensed(reading)) and is_readable(reading, grid)
  })
}

// The other claims are about calls that return, and a step doesn't panic, whatever the tablet says.
pub fn a_step_never_panics(edit driver: Driver) uses Tablet {
  claim never panics except [squared_length]

  _ = driver.step() catch _ {}
}

// Every reading arrived and showed no finger, and every pulse was confirmed.
spec fn is_undisturbed(grid: Bitmap) -> Bool {
  (every Tablet.read returned answer {
    answer is :sensed(reading)
      and is_readable(reading, grid)
      and reading.touching.is_blank()
      and reading.touched.is_blank()
  }) and every Tablet.pulse returned answer { answer is :sent }
}
