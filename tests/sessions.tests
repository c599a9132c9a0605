// Plays random reading sessions through the public interface, and checks the rules after each step.
import random
import ./support/bench { Mishap, Tap }
import ./support/rig { Rig }
import ./support/pins { all_pins }
import ./support/plain_driver { PlainDriver }
import ../bitmap { Bitmap, Pin }
import ../pingraph { Fault, OffTablet, Progress }
import ../simulator { Pressure }
import ../tablet { Pulse }

type Session {
  rig: Rig,
  plain: PlainDriver,
  // Whether the last pulse left out the nearest due pin.
  missed_nearest: Bool = false,
  // How many pulses have really reached each pin since it was last touched, cleaned, or in
  // place at a step that completed or waited.
  free_pulses: Map<Pin, Int> = Map(),
  // The pins that have ever jammed or slipped.
  damaged: Set<Pin> = Set(),
  // The pins whose reports were accepted, and that haven't been listed or forgotten since.
  reports: Set<Pin> = Set(),
  // The listed pins that were up on the last reading that showed them untouched.
  left_up: Set<Pin> = Set(),
  // On how many readings in a row each pin has been due, with no pulse.
  passed_over: Map<Pin, Int> = Map(),
}

fn Session.new(width: Size, height: Size, pin_limit: Int) -> Session {
  Session {
    rig: Rig.showing(Bitmap(width, height), pin_limit),
    plain: PlainDriver(width, height, pin_limit),
  }
}

fn Session.place_finger(edit self, center: Pin, radius: Size, pressure: Pressure) {
  @rig.bench.grid.place_finger(center, radius, pressure)
  touching = @rig.bench.grid.touching
  @free_pulses.retain((pin, _) => not touching.has(pin))
}

fn Session.show(edit self, picture: Bitmap) {
  @rig.driver.show(picture)
  @plain.open(picture)
  @check_view()
}

fn Session.check_view(self) {
  (driver, plain) = (@rig.driver, @plain.view)
  expect driver.picture == plain.picture() and driver.sheet == plain.sheet
  expect driver.view.scale == plain.scale
  expect driver.view.corner == Pin { row: plain.top, column: plain.left }
  expect driver.overview_scale() == plain.overview_scale()
  @check_lists()
}

// This follows each call, since the lists can be asked for at any time.
fn Session.check_lists(self) {
  expect @rig.driver.faults() == @plain.faults()
  expect @rig.driver.suspect_pins() == @plain.suspect_pins()
  expect @rig.driver.unfinished_pins() == @plain.unfinished_pins()
}

// Opens a sheet, zooms, pans or goes back to the overview.
fn Session.navigate(edit self, edit rng: random.Rng) {
  known = @rig.driver.faults()
  match rng.below(12) {
    0 | 1 => {
      (width, height) = (@rig.driver.picture.width, @rig.driver.picture.height)
      @open(edit rng, rng.below(5 * width + 4), rng.below(5 * height + 4))
    }
    2 => @open(edit rng, @plain.view.sheet.width, @plain.view.sheet.height)
    3 => {
      @rig.driver.show_overview()
      @plain.show_overview()
    }
    4..=7 => @zoom(rng.below(@plain.view.overview_scale() + 2))
    else => {
      moves = [Int.min_value(), -2, -1, 0, 1, 2, Int.max_value()]
      (rows, columns) = (moves[rng.below(7)], moves[rng.below(7)])
      moved = @rig.driver.pan(rows, columns)
      expect (moved.rows, moved.columns) == @plain.pan(rows, columns)
    }
  }

  @check_view()
  expect @rig.driver.faults() == known.map(fault => {
    Fault { ..fault, is_misleading: fault.is_raised != @rig.driver.picture.has(fault.pin) }
  })
}

fn Session.open(edit self, edit rng: random.Rng, width: Size, height: Size) {
  percent = [2, 10, 50][rng.below(3)]
  sheet = Bitmap.drawn_by(width, height, _ => rng.below(100) < percent)
  @rig.driver.open(sheet)
  @plain.open(sheet)
}

fn Session.zoom(edit self, scale: Int) {
  spot = @plain.spot()
  expect @rig.driver.spot() == spot
  pin = spot.map(dot => @plain.view.pin_over(dot))
  match @plain.zoom(scale) {
    some(:bad_scale(largest)) => {
      expect @rig.driver.zoom(scale) fails :bad_scale(told) and told == largest
    }
    some(:no_spot) => expect @rig.driver.zoom(scale) fails :no_spot
    none => @rig.driver.zoom(scale)
  }

  expect spot.map(dot => @plain.view.pin_over(dot)) == pin
}

// Reports a few pins, which may be listed, repeated or just off the tablet.
fn Session.report_some(edit self, edit rng: random.Rng) {
  (width, height) = (@rig.driver.picture.width, @rig.driver.picture.height)
  pins = List.filled_by(rng.below(4), _ => {
    margin = if rng.below(5) == 0 { 1 } else { 0 }
    row = rng.below(height + 2 * margin) - margin
    Pin { row, column: rng.below(width + 2 * margin) - margin }
  })

  @report(pins)
}

fn Session.report(edit self, pins: [Pin]) {
  known = @rig.driver.faults()
  if @plain.report_stuck(pins) is some(off) {
    expect @rig.driver.report_stuck(pins) fails OffTablet { pin } and pin == off
  } else {
    @rig.driver.report_stuck(pins)
    @reports.extend(pins.filter(pin => not known.any(fault => fault.pin == pin)))
  }

  expect @rig.driver.faults() == known
  @check_lists()
}

fn Session.forget_faults(edit self) {
  @rig.driver.forget_faults()
  @plain.forget_faults()
  @free_pulses = Map()
  @reports = Set()
  expect @rig.driver.faults() == []
  @check_lists()
}

// Returns none if the step failed.
fn Session.step(edit self) -> Progress? {
  known = @rig.driver.faults()

  // Pins are judged at the reading, so a tap during this step's own pulse comes too late to count.
  free_pulses = @free_pulses
  progress = @try_step()
  @check_harm(known, free_pulses, progress)
  if @rig.bench.log.sent is some(pulse) and @rig.bench.log.touching_in_pulse is some(touching) {
    for pin in pulse.pins() { @free_pulses.increment(pin) }
    @free_pulses.retain((pin, _) => not touching.has(pin))
  }

  for fault in @rig.driver.faults() { _ = @reports.swap_remove(fault.pin) }
  if @rig.bench.log.reading is some(reading) {
    @left_up = Set.of(@rig.driver.faults().map(fault => fault.pin).filter(pin => {
      if reading.touched.has(pin) { @left_up.has(pin) } else { reading.raised.has(pin) }
    }))

    @plain.observe(reading)
    @count_waits(copy @rig.bench.log.sent)
    expected = @plain.act(is_confirmed: @rig.bench.log.mishap is none)
    expect @rig.bench.log.sent == if expected is :pulsed(pulse) { pulse } else { none }
    expect progress is none or progress == expected
  } else {
    expect @rig.bench.log.sent is none and @rig.driver.faults() == known
    @plain.lose_reading()
  }

  if progress is some(:complete(_) | :waiting(_)) {
    (raised, picture) = (@rig.bench.grid.raised, @rig.driver.picture)
    @free_pulses.retain((pin, _) => raised.has(pin) != picture.has(pin))
  }

  @check_lists()
  progress
}

fn Session.try_step(edit self) -> Progress? {
  progress = @rig.step() catch problem {
    expect @rig.bench.log.mishap?.problem == problem
    return none
  }

  expect @rig.bench.log.mishap is none
  progress
}

// These checks use the spec's words and the simulated grid, and not the plain version.
fn Session.check_harm(self, known: [Fault], free_pulses: Map<Pin, Int>, progress: Progress?) {
  picture = @rig.driver.picture
  faults = @rig.driver.faults()
  for fault in faults {
    if known.any(earlier => earlier.pin == fault.pin) { continue }
    expect @rig.bench.log.reading is some(reading) and not reading.touched.has(fault.pin)
    if @reports.has(fault.pin) { continue }
    expect @damaged.has(fault.pin) and (free_pulses.get(fault.pin) else 0) >= 3
  }

  // Only a finger or a lost reading keeps a reported pin off the list.
  if @rig.bench.log.reading is some(reading) {
    for pin in @reports {
      expect reading.touched.has(pin) or faults.any(fault => fault.pin == pin)
    }
  }

  for fault in known {
    if faults.any(later => later.pin == fault.pin) { continue }
    expect @rig.bench.log.reading is some(reading)
      and not reading.touched.has(fault.pin)
      and reading.raised.has(fault.pin) != @left_up.has(fault.pin)
  }

  if @rig.bench.log.sent is some(pulse) {
    expect 1 <= pulse.pins().size <= @rig.driver.pin_limit
    expect @rig.bench.log.reading is some(reading)
      and pulse.pins().all(pin => reading.raised.has(pin) != picture.has(pin))
  }

  match progress else return {
    :pulsed(pulse) => expect @rig.bench.log.sent == pulse
    :waiting(_) => expect @rig.bench.log.sent is none and not @rig.bench.grid.touching.is_blank()
    :complete(listed) => for pin in all_pins(picture) {
      is_wrong = @rig.bench.grid.raised.has(pin) != picture.has(pin)
      expect is_wrong == listed.any(fault => fault.pin == pin and fault.is_misleading)
    }
  }
}

fn Session.count_waits(edit self, sent: Pulse?) {
  pulse = sent else {
    @passed_over = Map()
    return
  }

  due = @plain.due_pins()
  is_missed = @plain.nearest(due) is some(pin) and not pulse.selects(pin)
  expect not (is_missed and @missed_nearest)
  @missed_nearest = is_missed
  expect pulse.pins().all(pin => due.has(pin))

  left_out = due.filter(pin => not pulse.selects(pin))
  @passed_over = Map.of(left_out, pin => (pin, 1 + (@passed_over.get(pin) else 0)))
  for _, readings in @passed_over {
    expect readings <= 4 * @plain.view.width * @plain.view.height
  }
}

fn Session.play(
  edit self,
  edit rng: random.Rng,
  has_mishaps: Bool,
  has_sheets: Bool = false,
  has_reports: Bool = false,
) {
  (width, height) = (@rig.driver.picture.width, @rig.driver.picture.height)
  for turn in 0..100 {
    if has_sheets and rng.below(3) == 0 { @navigate(edit rng) }
    if has_reports and rng.below(8) == 0 { @report_some(edit rng) }
    pin = Pin { row: rng.below(height), column: rng.below(width) }
    match if turn == 0 {
      0
    } else {
      rng.below(if has_mishaps { 28 } else { 24 })
    } {
      0 => {
        percent = [10, 50, 100][rng.below(3)]
        @show(Bitmap.drawn_by(width, height, _ => rng.below(100) < percent))
      }
      1 => @place_finger(pin, rng.below(3), :firm)
      2 => @place_finger(pin, rng.below(3), :light)
      3 | 4 => @rig.bench.grid.lift_fingers()
      5 | 6 => @rig.bench.tap = Tap { center: pin, radius: 1 }
      7 | 8 => {
        @rig.bench.grid.set_jammed(pin, rng.below(4) > 0)
        @damaged.add(pin)
      }
      9 => {
        @rig.bench.grid.push(pin, rng.below(2) == 0)
        @damaged.add(pin)
      }
      24 => @forget_faults()
      25..=27 => @rig.bench.mishap = rng.choice(Mishap.all)
      else => _ = @step()
    }
  }

  // With the hand gone and the tablet answering, no pin needs more than three pulses.
  @rig.bench.grid.lift_fingers()
  (@rig.bench.tap, @rig.bench.mishap) = (none, none)
  var pulses = 0
  while @step() is not some(:complete(_)) {
    pulses += 1
    expect pulses <= 3 * width * height
  }

  expect @rig.driver.picture == @plain.view.picture()
}

test "the rules hold whatever fingers, pins and the tablet's link do" (seed: Int) {
  var rng = random.new(seed)
  (width, height) = [(1, 1), (4, 3), (66, 2), (2, 66)][rng.below(4)]
  var session = Session(width, height, [1, 5, 40, 1000][rng.below(4)])
  session.play(edit rng, has_mishaps: each(false, true))
}

test "the rules hold while sheets are opened, zoomed and panned" (seed: Int) {
  var rng = random.new(seed)
  (width, height) = [(1, 1), (3, 2), (4, 5), (66, 1), (1, 66)][rng.below(5)]
  var session = Session(width, height, [1, 5, 1000][rng.below(3)])
  session.play(edit rng, has_mishaps: true, has_sheets: true)
}

test "the rules hold while pins are reported as stuck" (seed: Int) {
  var rng = random.new(seed)
  (width, height) = [(1, 1), (3, 2), (4, 5), (66, 2)][rng.below(4)]
  var session = Session(width, height, [1, 5, 1000][rng.below(3)])
  session.play(edit rng, has_mishaps: true, has_sheets: rng.below(2) == 0, has_reports: true)
}

test "views match the plain version, wherever a hand of any shape is" (seed: Int) {
  var rng = random.new(seed)
  (width, height) = [(1, 1), (4, 2), (5, 7), (66, 2)][rng.below(4)]
  var session = Session(width, height, 1000)
  session.open(edit rng, 1 + rng.below(200), 1 + rng.below(20))
  session.check_view()
  for _ in 0..20 {
    session.rig.bench.grid.lift_fingers()
    for _ in 0..rng.below(4) {
      pin = Pin { row: rng.below(height), column: rng.below(width) }
      session.place_finger(pin, rng.below(3), :light)
    }

    _ = session.step()
    session.navigate(edit rng)
    expect session.rig.driver.spot() == session.plain.spot()
  }
}

// Stuck pins are rare above, so few mishaps there come in the middle of a pin's three pulses.
test "the rules hold through mishaps when half of the pins are stuck" (seed: Int) {
  var rng = random.new(seed), session = Session(3, 2, each(1, 6))
  for pin in all_pins(session.rig.driver.picture) {
    session.rig.bench.grid.push(pin, rng.below(2) == 0)
    if rng.below(2) == 0 { continue }
    session.rig.bench.grid.set_jammed(pin, true)
    session.damaged.add(pin)
  }

  session.play(edit rng, has_mishaps: true)
}

test "no pin is held up by troubles that keep coming back" (seed: Int) {
  var rng = random.new(seed), session = Session(3, 2, each(1, 2))
  pins = all_pins(session.rig.driver.picture)
  picture = Bitmap.drawn_by(3, 2, _ => rng.below(4) > 0)
  session.damaged = Set.of(pins)
  for pin in pins {
    session.rig.bench.grid.push(pin, not picture.has(pin))
    session.rig.bench.grid.set_jammed(pin, rng.below(4) == 0)
  }

  habit = List.filled_by(1 + rng.below(4), _ => {
    (rng.below(6), pins[rng.below(6)], rng.choice(Mishap.all))
  })

  for turn in 0..80 {
    (trouble, pin, mishap) = habit[turn % habit.size]
    session.show(picture)
    session.rig.bench.grid.lift_fingers()
    match trouble {
      0 => session.place_finger(pin, 0, :firm)
      1 => session.rig.bench.tap = Tap { center: pin, radius: 1 }
      2 => session.rig.bench.grid.push(pin, not picture.has(pin))
      3 => session.rig.bench.mishap = mishap
      4 => session.forget_faults()
      else => {}
    }

    _ = session.step()
  }
}

test "no pin is held up by a picture that keeps changing" (seed: Int) {
  var rng = random.new(seed), session = Session(3, 2, each(1, 2))
  still = Bitmap.drawn_by(3, 2, _ => rng.below(4) > 0)
  blinking = Bitmap.drawn_by(3, 2, _ => rng.below(2) == 0)
  frames = List.filled_by(2 + rng.below(3), _ => {
    Bitmap.drawn_by(3, 2, pin => if blinking.has(pin) { rng.below(2) == 0 } else { still.has(pin) })
  })

  session.place_finger(Pin { row: rng.below(2), column: rng.below(3) }, 0, :light)
  for turn in 0..80 {
    session.show(frames[turn % frames.size])
    _ = session.step()
  }

  for pin in all_pins(still) {
    expect blinking.has(pin) or session.rig.bench.grid.raised.has(pin) == still.has(pin)
  }
}

test "if no pin needs a second pulse, every pulse starts from the nearest" (seed: Int) {
  var rng = random.new(seed), session = Session(7, 4, each(1, 5))
  for turn in 0..60 {
    if turn == 0 or rng.below(10) == 0 {
      // A pin that has had its turn would need a second pulse if it were wanted the other way.
      picture = session.rig.driver.picture
      session.show(Bitmap.drawn_by(7, 4, pin => {
        if session.plain.has_had_turn(pin) { picture.has(pin) } else { rng.below(2) == 0 }
      }))
    }

    session.rig.bench.grid.lift_fingers()
    session.place_finger(Pin { row: rng.below(4), column: rng.below(7) }, 1, :light)
    _ = session.step()
    expect not session.plain.was_repeat and not session.missed_nearest
  }
}

test "pins that only slip after a step has completed or waited are never listed" (seed: Int) {
  var rng = random.new(seed)
  (width, height) = [(1, 1), (4, 3), (66, 2)][rng.below(3)]
  var session = Session(width, height, [5, 40][rng.below(2)])
  for turn in 0..12 {
    pin = Pin { row: rng.below(height), column: rng.below(width) }
    match if turn == 0 { 0 } else { rng.below(8) } {
      0 => session.show(Bitmap.drawn_by(width, height, _ => rng.below(2) == 0))
      1 => session.place_finger(pin, rng.below(2), :firm)
      2 => session.rig.bench.grid.lift_fingers()
      3 => session.rig.bench.mishap = rng.choice(Mishap.all)
      else => {}
    }

    while session.step() is not some(:complete(_) | :waiting(_)) {}
    expect session.rig.driver.faults() == []
    for other in all_pins(session.rig.driver.picture) {
      session.rig.bench.grid.push(other, rng.below(4) == 0)
    }
  }
}

test "stuck pins that only move under a finger never lose their warnings" (seed: Int) {
  var rng = random.new(seed)
  (width, height) = [(1, 1), (3, 2), (66, 2)][rng.below(3)]
  var session = Session(width, height, [1, 5][rng.below(2)])
  stuck = all_pins(session.rig.driver.picture).filter(_ => rng.below(3) > 0)
  resting = Bitmap.drawn_by(width, height, _ => rng.below(2) == 0)
  for pin in stuck { session.rig.stick(pin, resting.has(pin)) }
  session.report(stuck)
  _ = session.step()

  for _ in 0..40 {
    center = Pin { row: rng.below(height), column: rng.below(width) }
    match rng.below(6) {
      0 => session.show(Bitmap.drawn_by(width, height, _ => rng.below(2) == 0))
      1 => session.rig.bench.mishap = rng.choice(Mishap.all)
      2 => session.rig.bench.grid.lift_fingers()
      else => session.place_finger(center, rng.below(3), :light)
    }

    // A pin may go either way under a finger, and may still be there on the reading after a lift.
    for pin in stuck {
      is_loose = session.rig.bench.grid.touching.has(pin)
      session.rig.stick(pin, if is_loose { rng.below(2) == 0 } else { resting.has(pin) })
    }

    if rng.below(4) == 0 { session.rig.bench.grid.lift_fingers() }
    _ = session.step()
    expect session.rig.driver.faults().map(fault => fault.pin) == stuck
    if session.rig.bench.log.sent is some(pulse) { expect not stuck.any(pin => pulse.selects(pin)) }
  }
}
