// Plays random reading sessions through the public interface, and checks the rules after each step.
import random
import /bitmap { Bitmap }
import ./support/bench { Mishap, Tap }
import ./support/events {
  Event, drawing, navigation, play, play_one, random_pin, random_sheet, setbacks,
}
import ./support/pins { all_pins }
import ./support/session { Session }

test "the rules hold whatever fingers, pins and the tablet's link do" (seed: Int) {
  var rng = random.new(seed)
  (width, height) = [(1, 1), (4, 3), (66, 2), (2, 66)][rng.below(4)]
  var session = Session(width, height, [1, 5, 40, 1000][rng.below(4)])
  play(edit session, edit rng, each(drawing, drawing + setbacks))
}

test "the rules hold while sheets are opened, zoomed and panned" (seed: Int) {
  var rng = random.new(seed)
  (width, height) = [(1, 1), (3, 2), (4, 5), (66, 1), (1, 66)][rng.below(5)]
  var session = Session(width, height, [1, 5, 1000][rng.below(3)])
  play(edit session, edit rng, drawing + setbacks + navigation)
}

test "the rules hold while pins are reported as stuck" (seed: Int) {
  var rng = random.new(seed)
  (width, height) = [(1, 1), (3, 2), (4, 5), (66, 2)][rng.below(4)]
  var session = Session(width, height, [1, 5, 1000][rng.below(3)])
  var kinds = drawing + setbacks + [Event.report]
  if rng.below(2) == 0 { kinds += navigation }
  play(edit session, edit rng, kinds)
}

test "views match the plain version, wherever a hand of any shape is" (seed: Int) {
  var rng = random.new(seed)
  (width, height) = [(1, 1), (4, 2), (5, 7), (66, 2)][rng.below(4)]
  var session = Session(width, height, 1000)
  session.open(random_sheet(edit rng, 1 + rng.below(200), 1 + rng.below(20)))
  for _ in 0..20 {
    session.lift_fingers()
    for _ in 0..rng.below(4) {
      pin = random_pin(edit rng, session.rig.driver.picture)
      session.place_finger(pin, rng.below(3), :light)
    }

    _ = session.step()
    play_one(edit session, edit rng, navigation)
    expect session.rig.driver.spot() == session.plain.spot()
  }
}

// Stuck pins are rare above, so few mishaps there come in the middle of a pin's three pulses.
test "the rules hold through mishaps when half of the pins are stuck" (seed: Int) {
  var rng = random.new(seed), session = Session(3, 2, each(1, 6))
  for pin in all_pins(session.rig.driver.picture) {
    session.rig.bench.grid.push(pin, rng.below(2) == 0)
    if rng.below(2) == 0 { continue }
    session.set_jammed(pin, true)
  }

  play(edit session, edit rng, drawing + setbacks)
}

type Trouble = press | tap | slip | mishap | cleaning | nothing

test "no pin is held up by troubles that keep coming back" (seed: Int) {
  var rng = random.new(seed), session = Session(3, 2, each(1, 2))
  pins = all_pins(session.rig.driver.picture)
  picture = Bitmap.drawn_by(3, 2, _ => rng.below(4) > 0)
  for pin in pins {
    session.slip(pin, not picture.has(pin))
    session.set_jammed(pin, rng.below(4) == 0)
  }

  habit = List.filled_by(1 + rng.below(4), _ => {
    trouble = Trouble.all[rng.below(Trouble.all.size)]
    (trouble, random_pin(edit rng, picture), rng.choice(Mishap.all))
  })

  for turn in 0..80 {
    (trouble, pin, mishap) = habit[turn % habit.size]
    session.show(picture)
    session.lift_fingers()
    match trouble {
      :press => session.place_finger(pin, 0, :firm)
      :tap => session.rig.bench.tap = Tap { center: pin, radius: 1 }
      :slip => session.slip(pin, not picture.has(pin))
      :mishap => session.rig.bench.mishap = mishap
      :cleaning => session.forget_faults()
      :nothing => {}
    }

    _ = session.step()
  }
}

test "no pin is held up by a picture that keeps changing" (seed: Int) {
  var rng = random.new(seed), session = Session(3, 2, each(1, 2))
  still = Bitmap.drawn_by(3, 2, _ => rng.below(4) > 0)
  blinking = Bitmap.drawn_by(3, 2, _ => rng.below(2) == 0)
  frames = List.filled_by(2 + rng.below(3), _ => {
    Bitmap.drawn_by(3, 2, pin => if blinking.has(pin) { rng.below(2) == 0 } else { still.has(pin) })
  })

  session.place_finger(random_pin(edit rng, session.rig.driver.picture), 0, :light)
  for turn in 0..80 {
    session.show(frames[turn % frames.size])
    _ = session.step()
  }

  for pin in all_pins(still) {
    expect blinking.has(pin) or session.rig.bench.grid.raised.has(pin) == still.has(pin)
  }
}

test "if no pin needs a second pulse, every pulse starts from the nearest" (seed: Int) {
  var rng = random.new(seed), session = Session(7, 4, each(1, 5))
  for turn in 0..60 {
    if turn == 0 or rng.below(10) == 0 {
      // A pin that has had its turn would need a second pulse if it were wanted the other way.
      picture = session.rig.driver.picture
      session.show(Bitmap.drawn_by(7, 4, pin => {
        if session.plain.has_had_turn(pin) { picture.has(pin) } else { rng.below(2) == 0 }
      }))
    }

    session.lift_fingers()
    session.place_finger(random_pin(edit rng, session.rig.driver.picture), 1, :light)
    _ = session.step()
    expect not session.plain.was_repeat and session.delays.nearest_missed == 0
  }
}

test "pins that only slip after a step has completed or waited are never listed" (seed: Int) {
  var rng = random.new(seed)
  (width, height) = [(1, 1), (4, 3), (66, 2)][rng.below(3)]
  var session = Session(width, height, [5, 40][rng.below(2)])
  for turn in 0..12 {
    pin = random_pin(edit rng, session.rig.driver.picture)
    match if turn == 0 { 0 } else { rng.below(8) } {
      0 => session.show(Bitmap.drawn_by(width, height, _ => rng.below(2) == 0))
      1 => session.place_finger(pin, rng.below(2), :firm)
      2 => session.lift_fingers()
      3 => session.rig.bench.mishap = rng.choice(Mishap.all)
      else => {}
    }

    while session.step() is not some(:complete(_) | :waiting(_)) {}
    expect session.rig.driver.faults() == []
    for other in all_pins(session.rig.driver.picture) {
      session.rig.bench.grid.push(other, rng.below(4) == 0)
    }
  }
}

test "stuck pins that only move under a finger never lose their warnings" (seed: Int) {
  var rng = random.new(seed)
  (width, height) = [(1, 1), (3, 2), (66, 2)][rng.below(3)]
  var session = Session(width, height, [1, 5][rng.below(2)])
  stuck = all_pins(session.rig.driver.picture).filter(_ => rng.below(3) > 0)
  resting = Bitmap.drawn_by(width, height, _ => rng.below(2) == 0)
  for pin in stuck { session.rig.stick(pin, resting.has(pin)) }
  session.report_stuck(stuck)
  _ = session.step()

  for _ in 0..40 {
    center = random_pin(edit rng, session.rig.driver.picture)
    match rng.below(6) {
      0 => session.show(Bitmap.drawn_by(width, height, _ => rng.below(2) == 0))
      1 => session.rig.bench.mishap = rng.choice(Mishap.all)
      2 => session.lift_fingers()
      else => session.place_finger(center, rng.below(3), :light)
    }

    // A pin may go either way under a finger, and may still be there on the reading after a lift.
    for pin in stuck {
      is_loose = session.rig.bench.grid.touching.has(pin)
      session.rig.stick(pin, if is_loose { rng.below(2) == 0 } else { resting.has(pin) })
    }

    if rng.below(4) == 0 { session.lift_fingers() }
    _ = session.step()
    expect session.rig.driver.faults().map(fault => fault.pin) == stuck
    if session.rig.bench.log.sent is some(pulse) { expect not stuck.any(pin => pulse.selects(pin)) }
  }
}
