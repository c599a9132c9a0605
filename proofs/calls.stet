// How the rules in proved.stet call the driver.

part of proved

// Makes one call, and goes on if it's refused. The rule says how to take a step, since most need
// their own function from steps.stet.
inline fn make_call(edit driver: Driver, call: Call, take_step: fn(edit Driver)) {
  match call {
    :step => take_step(edit driver)
    :change(change) => change_picture(edit driver, change)
    :forget_faults => driver.forget_faults()
    :report(pins) => driver.report_stuck(pins) catch _ {}
  }
}

// Makes the calls. Only a report, or the pulses that the tablet confirms, can get a pin listed.
fn make_calls_counting_pulses(edit driver: Driver, pin: Pin, calls: [Call]) {
  spec grid = old driver.picture
  spec is_reported = (old driver).is_reported(pin) or reports(calls, pin, grid)

  claim if driver.is_reported(pin) { is_reported }
  claim driver.state(pin).pulses <= (old driver).state(pin).pulses + confirmed_pulses(pin)
  claim if driver.is_listed(pin) and not (old driver).is_listed(pin) {
    is_reported or (old driver).state(pin).pulses + confirmed_pulses(pin) >= 3
  }

  for call in calls {
    invariant driver.picture.is_same_size(grid)
    invariant if driver.is_reported(pin) { is_reported }
    invariant driver.state(pin).pulses <= (old driver).state(pin).pulses + confirmed_pulses(pin)

    // A pin that has been listed so far was reported, or has had its three pulses.
    invariant if driver.is_listed(pin) and not (old driver).is_listed(pin) {
      is_reported or (old driver).state(pin).pulses + confirmed_pulses(pin) >= 3
    }

    make_call(edit driver, call, (edit stepped) => step_counting_pulses(edit stepped, pin))
  }
}

fn is_in_faults(driver: Driver, pin: Pin) -> Bool {
  claim result == driver.is_listed(pin)

  driver.faults().any(fault => fault.pin == pin)
}
