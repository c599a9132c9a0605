// Where each rule of NOTES.md is claimed. The claims on Driver are in pingraph.stet, and a comment
// there gives the rule's number.
//
// 1, 2  A pulse is safe               Driver.step
// 3     Complete means complete       Driver.step
// 4     No touched pin is listed      Driver.step, after_a_touch
// 5     The nearest pins go first     Driver.step
// 6     The picture gets finished     after_the_hand_lifts
// 7     Three pulses come first       Driver.step, from_the_start, after_a_pause, after_a_cleaning
// 8     No pin is held up             while_a_pin_is_due
// 9     No line vanishes              when_complete
// 10    A zoom keeps the spot         Driver.zoom
// 11    A view leaves the list alone  change_picture
// 12    No report is lost             Driver, Driver.step, after_a_report
// 13    No finger takes a warning     Driver.step, while_a_pin_stays_put
// 14    The suspect pins              Driver.suspect_pins
// 15    The unfinished pins           Driver.unfinished_pins, Driver.step
//
// This file has the rules that span many calls, in that order. Each function uses a real Driver as
// a program would, and is proved for any tablet. They're only for the prover, and never run. Their
// terms are in proved_terms.stet, and their helpers are in proofs/.

part proved_terms, proofs/calls, proofs/steps, proofs/finishing, proofs/turns

import ./bitmap { Bitmap, Pin }
import ./hand { squared_length }
import ./pin_state { PinState }
import ./pingraph { Driver, PinLimit, Progress, is_among, is_readable, is_untouched, was_read }
import ./simulator  // So that the claim about who uses the Tablet is checked against it too.
import ./tablet { Tablet, is_driven }

pub type Call = step | forget_faults | report(List<Pin>) | change(Change)

// The calls that can change the picture.
pub type Change = show(Bitmap) | open(Bitmap) | zoom(Int) | pan(Int, Int) | show_overview

// Rule 4: a pin that a finger blocked is never declared broken. Take any driver, whatever it has
// been through, whose next reading shows that a finger was on a pin, or is lost. Whatever calls
// follow, that pin is only newly listed once the tablet has confirmed three new pulses to it,
// unless it's reported.
pub fn after_a_touch(edit driver: Driver, pin: Pin, calls: [Call]) uses Tablet {
  claim if first_reading_is_lost_or_touched(pin)
      and driver.is_listed(pin)
      and not (old driver).is_listed(pin) {
    confirmed_pulses(pin) >= 3
      or (old driver).is_reported(pin)
      or reports(calls, pin, old driver.picture)
  }

  step_counting_pulses(edit driver, pin)
  make_calls_counting_pulses(edit driver, pin, calls)
}

// Rule 6: once the hand is lifted, the picture gets finished. Take any driver, whatever it has been
// through. If the tablet answers and feels no finger, it completes within three pulses for each
// pin, however the pins stick or slip.
pub fn after_the_hand_lifts(edit driver: Driver) -> Progress? uses Tablet {
  claim if is_undisturbed(old driver.picture) { result is some(:complete(_)) }
  claim driver.picture == old driver.picture

  for pulses in 0..3 * driver.picture.width * driver.picture.height + 1 {
    invariant if is_undisturbed(driver.picture) {
      0 <= pulses_left(driver) <= 3 * driver.picture.width * driver.picture.height - pulses
    }

    spec earlier = driver
    progress = step_tracking_progress(edit driver) catch _ { return none }
    if progress is not :pulsed(_) { return progress }
    proof fewer_pulses_are_left(earlier, driver)
  }

  none
}

// Rule 7: a pin that wasn't reported is never listed without its three pulses. Take a new driver,
// and any calls, which may report other pins or be refused. This returns whether the pin is then
// listed.
pub fn from_the_start(picture: Bitmap, pin_limit: PinLimit, pin: Pin, calls: [Call]) -> Bool
    uses Tablet {
  claim if result and not reports(calls, pin, picture) { confirmed_pulses(pin) >= 3 }

  var driver = Driver(picture, pin_limit)
  make_calls_counting_pulses(edit driver, pin, calls)
  is_in_faults(driver, pin)
}

// Rule 7: a pin is never blamed for pulses from before it was seen in a finished picture. Take any
// driver, whatever it has been through, whose next step completes or waits with a pin in place.
// Whatever calls follow, a step only lists that pin anew once the tablet has confirmed three new
// pulses to it, unless it's reported. This returns whether the first step completed or waited, and
// the last one listed the pin.
pub fn after_a_pause(edit driver: Driver, pin: Pin, calls: [Call]) -> Bool uses Tablet {
  claim if result and first_reading_shows_in_place(pin, old driver.picture) {
    confirmed_pulses(pin) >= 3
      or (old driver).is_reported(pin)
      or reports(calls, pin, old driver.picture)
  }

  progress = driver.step() catch _ { return false }
  if progress is :pulsed(_) { return false }
  prove last Tablet.read returned :sensed(reading)
    and first_reading_shows_in_place(pin, old driver.picture)
      == (reading.raised.has(pin) == driver.picture.has(pin))
  spec was_in_place = first_reading_shows_in_place(pin, old driver.picture)
  make_calls_counting_pulses(edit driver, pin, calls)
  if is_in_faults(driver, pin) { return false }

  // So only the last step can list it.
  prove not driver.is_listed(pin)
  prove if was_in_place { driver.state(pin).pulses <= confirmed_pulses(pin) }
  step_counting_pulses(edit driver, pin)

  // Later readings don't change what the first one showed.
  prove was_in_place == first_reading_shows_in_place(pin, old driver.picture)
  is_in_faults(driver, pin)
}

// Rule 7: a pin is never blamed for what happened before a cleaning. Take any driver, whatever it
// has been through, and forget its faults. Whatever calls follow, a pin is only listed once the
// tablet has confirmed three new pulses to it, or it has been reported since.
pub fn after_a_cleaning(edit driver: Driver, pin: Pin, calls: [Call]) uses Tablet {
  claim if driver.is_listed(pin) {
    confirmed_pulses(pin) >= 3 or reports(calls, pin, old driver.picture)
  }

  driver.forget_faults()
  make_calls_counting_pulses(edit driver, pin, calls)
}

// Rule 8: no pin is held up for ever. Take any driver, whatever it has been through, and any calls
// up to the first that wants the pin the other way or lists it, as a step may do after a report. A
// pin that stays due is passed over on at most four readings for each pin of the grid, whatever the
// hand, the other pins and the rest of the picture do, and whichever answers are lost.
pub fn while_a_pin_is_due(edit driver: Driver, pin: Pin, calls: [Call]) uses Tablet {
  claim if is_passed_over(old driver, pin) {
    readings(old driver.picture) <= 4 * driver.picture.width * driver.picture.height
  }

  is_wanted = driver.picture.has(pin)
  proof some_turn_is_taken(driver)
  for call in calls {
    invariant driver.picture.is_same_size(old driver.picture)
    invariant driver.picture.has(pin) == is_wanted
    invariant if is_passed_over(old driver, pin) {
      is_no_worse((old driver).state(pin), driver.state(pin))
    }

    invariant if is_passed_over(old driver, pin) {
      readings(old driver.picture) + wait_left(driver, pin) <= wait_left(old driver, pin)
    }

    spec earlier = driver
    was_listed = is_in_faults(driver, pin)
    make_call(edit driver, call, (edit stepped) => step_tracking_wait(edit stepped, pin))
    if is_in_faults(driver, pin) and not was_listed { return }
    if driver.picture.has(pin) != is_wanted { return }
    proof fewer_turns_are_left(earlier, driver)
  }
}

// Rule 9: no line in view vanishes, and none is made up. Take any driver, whatever it has been
// through. If its next step says complete, each pin that isn't listed is up exactly if it covers a
// raised dot.
pub fn when_complete(edit driver: Driver) -> Progress uses Tablet {
  claim if succeeds and result is :complete(faults) {
    last Tablet.read returned :sensed(reading) and every pin: Pin {
      if reading.raised.is_on_grid(pin) and not is_among(pin, faults) {
        reading.raised.has(pin) == (old driver.view).covers_raised(old driver.sheet, pin)
      }
    }
  }

  driver.step()
}

// Rule 11: opening, zooming and panning never list or unlist a pin. Each just gives the driver a
// new picture.
fn change_picture(edit driver: Driver, change: Change) {
  claim driver.is_retargeted_from(old driver)

  match change {
    :show(picture) => driver.show(picture) catch _ {}
    :open(sheet) => driver.open(sheet)
    :zoom(scale) => driver.zoom(scale) catch _ {}
    :pan(rows, columns) => _ = driver.pan(rows, columns)
    :show_overview => driver.show_overview()
  }
}

// Rule 12: a report that was accepted is never lost. Take any driver, whatever it has been through,
// a report that it accepts, and any calls up to the first that forgets the faults. The report
// stands until its pin is listed, and only a finger or a lost reading puts that off. This returns
// whether all of the calls were made without listing the pin or forgetting the faults.
pub fn after_a_report(edit driver: Driver, pins: [Pin], pin: Pin, calls: [Call]) -> Bool
    uses Tablet {
  claim if succeeds and result and pins.has(pin) {
    driver.is_reported(pin) and is_always_touched(pin, old driver.picture)
  }

  driver.report_stuck(pins)
  if is_in_faults(driver, pin) { return false }
  for call in calls {
    invariant driver.picture.is_same_size(old driver.picture)
    invariant if pins.has(pin) {
      driver.is_reported(pin) and is_always_touched(pin, old driver.picture)
    }

    if call is :forget_faults { return false }
    make_call(edit driver, call, (edit stepped) => {
      _ = stepped.step() catch _ {}
    })

    if is_in_faults(driver, pin) { return false }
  }

  true
}

// Rule 13: no finger takes a warning away. Take any driver, whatever it has been through, whose
// next reading shows a pin untouched, and any calls up to the first that forgets the faults. If the
// pin is listed after that reading, it stays listed and gets no pulse, for as long as each reading
// that shows it untouched shows it the same way. This returns whether the first step left it
// listed.
pub fn while_a_pin_stays_put(edit driver: Driver, pin: Pin, is_up: Bool, calls: [Call]) -> Bool
    uses Tablet {
  spec grid = old driver.picture

  claim if result and first_reading_shows_untouched(pin, grid) and stays_put(pin, is_up, grid) {
    driver.is_listed(pin) and is_never_pulsed(pin)
  }

  step_tracking_warning(edit driver, pin, is_up)
  if not is_in_faults(driver, pin) { return false }
  for call in calls {
    invariant driver.picture.is_same_size(grid) and Tablet.read.calls.size >= 1
    invariant if first_reading_shows_untouched(pin, grid) and stays_put(pin, is_up, grid) {
      driver.is_listed(pin)
        and driver.state(pin).was_raised_untouched == is_up
        and is_never_pulsed(pin)
    }

    if call is :forget_faults { break }
    make_call(edit driver, call, (edit stepped) => step_tracking_warning(edit stepped, pin, is_up))
  }

  true
}

// The other claims are about calls that return, and a step doesn't panic, whatever the tablet says.
pub fn a_step_never_panics(edit driver: Driver) uses Tablet {
  claim never panics except [squared_length]

  _ = driver.step() catch _ {}
}
