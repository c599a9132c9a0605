// Makes each call on both the real driver and its plain version, checks that they agree, and runs
// the checks for harm.
import /bitmap { Bitmap, Pin }
import /pingraph { Fault, OffTablet, Progress }
import /simulator { Pressure }
import /tablet { Pulse }
import ./harm { HarmWatch }
import ./pins { at }
import ./plain_driver { PlainDriver }
import ./rig { Rig }

pub type Session {
  pub rig: Rig,
  pub readonly plain: PlainDriver,
  harm: HarmWatch = HarmWatch(),
  pub readonly delays: Delays = Delays {},
}

// A flat tablet with a blank picture.
pub fn Session.new(width: Size, height: Size, pin_limit: Int) -> Session {
  rig = Rig.showing(Bitmap(width, height), pin_limit)
  Session { rig, plain: PlainDriver(width, height, pin_limit) }
}

// What happens to the tablet. The checks for harm only know of what's done through these.

pub fn Session.place_finger(edit self, center: Pin, radius: Size, pressure: Pressure) {
  @rig.bench.grid.place_finger(center, radius, pressure)
  @harm.note_fingers(@rig.bench.grid.touching)
}

pub fn Session.lift_fingers(edit self) { @rig.bench.grid.lift_fingers() }

pub fn Session.set_jammed(edit self, pin: Pin, is_jammed: Bool) {
  @rig.bench.grid.set_jammed(pin, is_jammed)
  @harm.note_damage(pin)
}

pub fn Session.slip(edit self, pin: Pin, is_up: Bool) {
  @rig.bench.grid.push(pin, is_up)
  @harm.note_damage(pin)
}

// The driver's calls.

// Returns none if the step failed.
pub fn Session.step(edit self) -> Progress? {
  known = @rig.driver.faults()
  progress = @try_step()
  @harm.check_step(@rig, progress)
  @harm.note_step(@rig, progress)

  log = @rig.bench.log
  if log.reading is some(reading) {
    @plain.observe(reading)
    @delays.note_step(@plain, log.sent)
    expected = @plain.act(is_confirmed: log.mishap is none)
    expect log.sent == if expected is :pulsed(pulse) { pulse } else { none }
    expect progress is none or progress == expected
  } else {
    @plain.lose_reading()
    expect log.sent is none and @rig.driver.faults() == known
  }

  @delays.check(@rig.driver.picture)
  @check_lists()
  progress
}

// A step fails just if there was a mishap, and says which kind.
fn Session.try_step(edit self) -> Progress? {
  progress = @rig.step() catch problem {
    expect @rig.bench.log.mishap?.problem == problem
    return none
  }

  expect @rig.bench.log.mishap is none
  progress
}

// Rule 6 of NOTES.md. With the hand gone and the tablet answering, no pin needs more than three
// pulses.
pub fn Session.finish(edit self) {
  @lift_fingers()
  (@rig.bench.tap, @rig.bench.mishap) = (none, none)
  var pulses = 0
  while @step() is not some(:complete(_)) {
    pulses += 1
    expect pulses <= 3 * @plain.view.width * @plain.view.height
  }

  expect @rig.driver.picture == @plain.view.picture()
}

pub fn Session.report_stuck(edit self, pins: [Pin]) {
  known = @rig.driver.faults()
  if @plain.report_stuck(pins) is some(off) {
    expect @rig.driver.report_stuck(pins) fails OffTablet { pin } and pin == off
  } else {
    @rig.driver.report_stuck(pins)
    @harm.note_report(pins)
  }

  expect @rig.driver.faults() == known
  @check_lists()
}

pub fn Session.forget_faults(edit self) {
  @rig.driver.forget_faults()
  @plain.forget_faults()
  @harm.note_cleaning()
  expect @rig.driver.faults() == []
  @check_lists()
}

pub fn Session.show(edit self, picture: Bitmap) {
  known = @rig.driver.faults()
  @rig.driver.show(picture)
  @plain.open(picture)
  @check_view(known)
}

pub fn Session.open(edit self, sheet: Bitmap) {
  known = @rig.driver.faults()
  @rig.driver.open(sheet)
  @plain.open(sheet)
  @check_view(known)
}

pub fn Session.show_overview(edit self) {
  known = @rig.driver.faults()
  @rig.driver.show_overview()
  @plain.show_overview()
  @check_view(known)
}

pub fn Session.zoom(edit self, scale: Int) {
  (known, spot) = (@rig.driver.faults(), @plain.spot())
  expect @rig.driver.spot() == spot
  pin = spot.map(dot => @plain.view.pin_over(dot))
  match @plain.zoom(scale) {
    some(:bad_scale(largest)) => {
      expect @rig.driver.zoom(scale) fails :bad_scale(told) and told == largest
    }
    some(:no_spot) => expect @rig.driver.zoom(scale) fails :no_spot
    none => @rig.driver.zoom(scale)
  }

  expect spot.map(dot => @plain.view.pin_over(dot)) == pin
  @check_view(known)
}

pub fn Session.pan(edit self, rows: Int, columns: Int) {
  known = @rig.driver.faults()
  moved = @rig.driver.pan(rows, columns)
  expect (moved.rows, moved.columns) == @plain.pan(rows, columns)
  @check_view(known)
}

// `known` is the faults from before the view changed.
fn Session.check_view(self, known: [Fault]) {
  (driver, plain) = (@rig.driver, @plain.view)
  expect driver.picture == plain.picture() and driver.sheet == plain.sheet
  expect driver.view.scale == plain.scale and driver.view.corner == at(plain.top, plain.left)
  expect driver.overview_scale() == plain.overview_scale()
  expect driver.faults() == known.map(fault => {
    Fault { ..fault, is_misleading: fault.is_raised != driver.picture.has(fault.pin) }
  })

  @check_lists()
}

// This follows each call, since the lists can be asked for at any time.
fn Session.check_lists(self) {
  expect @rig.driver.faults() == @plain.faults()
  expect @rig.driver.suspect_pins() == @plain.suspect_pins()
  expect @rig.driver.unfinished_pins() == @plain.unfinished_pins()
}

// How long the real driver's pulses keep due pins waiting. This isn't among the checks for harm,
// since it takes the due pins and the hand from the plain version. It knows nothing of rounds.
pub type Delays {
  // How many pulses in a row have left out the nearest due pin.
  pub readonly nearest_missed: Int = 0,
  // On how many readings in a row each pin has been due, with no pulse.
  passed_over: Map<Pin, Int> = Map(),
}

fn Delays.note_step(edit self, plain: PlainDriver, sent: Pulse?) {
  due = plain.due_pins()
  left_out = due.filter(pin => not (sent is some(pulse) and pulse.selects(pin)))
  @passed_over = Map.of(left_out, pin => (pin, 1 + (@passed_over.get(pin) else 0)))
  if plain.nearest(due) is some(pin) {
    @nearest_missed = if left_out.has(pin) { @nearest_missed + 1 } else { 0 }
  }
}

// Rules 5 and 8 of NOTES.md.
fn Delays.check(self, grid: Bitmap) {
  expect @nearest_missed <= 1
  for _, readings in @passed_over { expect readings <= 4 * grid.width * grid.height }
}
