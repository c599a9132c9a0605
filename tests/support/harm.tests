// Checks that no step harms the reader. These go by the spec's words, the simulated tablet and what
// the driver tells its caller. They mustn't use the plain version, which could share a wrong rule
// with the driver.
import /bitmap { Bitmap, Pin }
import /pingraph { Progress }
import ./pins { all_pins }
import ./rig { Rig }

pub type HarmWatch {
  // The pins that were listed after the last step or cleaning.
  listed: Set<Pin> = Set(),
  // Those of them that were up on the last reading that showed them untouched.
  left_up: Set<Pin> = Set(),
  // The pins that have ever jammed or slipped.
  damaged: Set<Pin> = Set(),
  // The pins whose reports were accepted, and that haven't been listed or forgotten since.
  reports: Set<Pin> = Set(),
  // How many pulses have really reached each pin since it was last touched, cleaned, or in place at
  // a step that completed or waited.
  free_pulses: Map<Pin, Int> = Map(),
}

pub fn HarmWatch.new() -> HarmWatch { HarmWatch {} }

// This has to come before `note_step`. Pins are judged at the reading, so the step's own pulse, and
// a tap during it, come too late to count.
pub fn HarmWatch.check_step(self, rig: Rig, progress: Progress?) {
  @check_no_pin_is_wrongly_listed(rig)
  @check_no_report_is_lost(rig)
  @check_no_warning_is_lost(rig)
  check_pulse_is_safe(rig)
  if progress is some(answer) { check_answer_is_true(rig, answer) }
}

// Rules 4 and 7 of NOTES.md.
fn HarmWatch.check_no_pin_is_wrongly_listed(self, rig: Rig) {
  for pin in listed_pins(rig).difference(@listed) {
    expect rig.bench.log.reading is some(reading) and not reading.touched.has(pin)
    if @reports.has(pin) { continue }
    expect @damaged.has(pin) and (@free_pulses.get(pin) else 0) >= 3
  }
}

// Rule 12. Only a finger or a lost reading keeps a reported pin off the list.
fn HarmWatch.check_no_report_is_lost(self, rig: Rig) {
  reading = rig.bench.log.reading else return
  for pin in @reports.difference(listed_pins(rig)) { expect reading.touched.has(pin) }
}

// Rule 13.
fn HarmWatch.check_no_warning_is_lost(self, rig: Rig) {
  for pin in @listed.difference(listed_pins(rig)) {
    expect rig.bench.log.reading is some(reading)
      and not reading.touched.has(pin)
      and reading.raised.has(pin) != @left_up.has(pin)
  }
}

// Rules 1 and 2.
fn check_pulse_is_safe(rig: Rig) {
  pulse = rig.bench.log.sent else return
  expect 1 <= pulse.pins().size <= rig.driver.pin_limit
  expect rig.bench.log.reading is some(reading)
    and pulse.pins().all(pin => reading.raised.has(pin) != rig.driver.picture.has(pin))
}

// The last case is rule 3.
fn check_answer_is_true(rig: Rig, progress: Progress) {
  (grid, picture) = (rig.bench.grid, rig.driver.picture)
  match progress {
    :pulsed(pulse) => expect rig.bench.log.sent == pulse
    :waiting(_) => expect rig.bench.log.sent is none and not grid.touching.is_blank()
    :complete(faults) => for pin in all_pins(picture) {
      is_wrong = grid.raised.has(pin) != picture.has(pin)
      expect is_wrong == faults.any(fault => fault.pin == pin and fault.is_misleading)
    }
  }
}

fn listed_pins(rig: Rig) -> Set<Pin> { Set.of(rig.driver.faults().map(fault => fault.pin)) }

// The rest keep track of what has happened.

pub fn HarmWatch.note_step(edit self, rig: Rig, progress: Progress?) {
  log = rig.bench.log
  @listed = listed_pins(rig)
  @reports = @reports.difference(@listed)
  if log.reading is some(reading) {
    @left_up = Set.of(@listed.keys().filter(pin => {
      if reading.touched.has(pin) { @left_up.has(pin) } else { reading.raised.has(pin) }
    }))
  }

  if log.sent is some(pulse) and log.touching_in_pulse is some(touching) {
    for pin in pulse.pins() { @free_pulses.increment(pin) }
    @note_fingers(touching)
  }

  if progress is some(:complete(_) | :waiting(_)) {
    @free_pulses.retain((pin, _) => rig.bench.grid.raised.has(pin) != rig.driver.picture.has(pin))
  }
}

pub fn HarmWatch.note_fingers(edit self, touching: Bitmap) {
  @free_pulses.retain((pin, _) => not touching.has(pin))
}

pub fn HarmWatch.note_damage(edit self, pin: Pin) { @damaged.add(pin) }

pub fn HarmWatch.note_report(edit self, pins: [Pin]) {
  @reports.extend(pins.filter(pin => not @listed.has(pin)))
}

pub fn HarmWatch.note_cleaning(edit self) { self = HarmWatch { damaged: @damaged } }
