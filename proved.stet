// Rules that span many calls. Each function here uses a real Driver as a program would, and is
// proved for any tablet. They're only for the prover, and nothing calls them.

import ./bitmap { Bitmap, Pin }
import ./pingraph { Driver }
import ./tablet { Tablet, is_driven }

pub type Call = step | show(Bitmap) | forget_faults

// A pin that a finger blocked is never declared broken. Take any driver, whatever it has been
// through, whose next reading shows that a finger was on a pin, or is lost. Whatever calls follow,
// that pin only becomes faulty once the tablet has confirmed three new pulses to it.
pub fn after_a_touch(edit driver: Driver, pin: Pin, calls: [Call]) uses Tablet {
  claim if began_with_a_touch(pin) and driver.is_faulty(pin) and not (old driver).is_faulty(pin) {
    confirmed_pulses(pin) >= 3
  }

  _ = driver.step() catch _ {}
  for call in calls {
    invariant Tablet.read.calls.size >= 1
    invariant if began_with_a_touch(pin) {
      driver.state(pin).pulses <= confirmed_pulses(pin)
        and if driver.is_faulty(pin) { (old driver).is_faulty(pin) or confirmed_pulses(pin) >= 3 }
    }

    match call {
      :step => _ = driver.step() catch _ {}
      :show(picture) => driver.show(picture) catch _ {}
      :forget_faults => driver.forget_faults()
    }
  }
}

// The first reading showed a finger on the pin, or was lost and so may have.
spec fn began_with_a_touch(pin: Pin) -> Bool {
  if Tablet.read.calls.first()?.result is some(:sensed(reading)) {
    reading.touching.has(pin) or reading.touched.has(pin)
  } else {
    true
  }
}

spec fn confirmed_pulses(pin: Pin) -> Int {
  Tablet.pulse.calls.count(call => call.result is some(:sent) and is_driven(call.args.pulse, pin))
}
