// Draws random events, and makes them happen in a session.
import random
import /bitmap { Bitmap, Pin }
import ./bench { Mishap, Tap }
import ./pins { at }
import ./session { Session }

// `times` is how often the event comes on average, in a session that has it.
pub table Event   | times: Int {
  step            | 70
  new_picture     | 5
  firm_finger     | 5
  light_finger    | 5
  lift            | 10
  tap             | 10
  jam_or_free     | 10
  slip            | 5
  cleaning        | 5
  mishap          | 15
  report          | 18
  new_sheet       | 8
  same_size_sheet | 4
  overview        | 4
  zoom            | 16
  pan             | 16
}

pub const drawing: List<Event> = [
  :step,
  :new_picture,
  :firm_finger,
  :light_finger,
  :lift,
  :tap,
  :jam_or_free,
  :slip,
]

pub const setbacks: List<Event> = [:cleaning, :mishap]
pub const navigation: List<Event> = [:new_sheet, :same_size_sheet, :overview, :zoom, :pan]

// Shows a picture, plays these kinds of event at random, and expects the picture to get finished.
pub fn play(edit session: Session, edit rng: random.Rng, events: [Event]) {
  cause(edit session, edit rng, :new_picture)
  for _ in 0..events.sum(event => event.times) { play_one(edit session, edit rng, events) }
  session.finish()
}

pub fn play_one(edit session: Session, edit rng: random.Rng, events: [Event]) {
  deck = events.flat_map(event => List.filled(event.times, event))
  drawn = deck[rng.below(deck.size)]
  cause(edit session, edit rng, drawn)
}

fn cause(edit session: Session, edit rng: random.Rng, event: Event) {
  (grid, sheet) = (session.rig.driver.picture, session.rig.driver.sheet)
  pin = random_pin(edit rng, grid)
  match event {
    :step => _ = session.step()
    :new_picture => session.show(random_dots(edit rng, grid.width, grid.height, [10, 50, 100]))
    :firm_finger => session.place_finger(pin, rng.below(3), :firm)
    :light_finger => session.place_finger(pin, rng.below(3), :light)
    :lift => session.lift_fingers()
    :tap => session.rig.bench.tap = Tap { center: pin, radius: 1 }
    :jam_or_free => session.set_jammed(pin, rng.below(4) > 0)
    :slip => session.slip(pin, rng.below(2) == 0)
    :cleaning => session.forget_faults()
    :mishap => session.rig.bench.mishap = rng.choice(Mishap.all)
    :report => session.report_stuck(random_report(edit rng, grid))
    :new_sheet => {
      (width, height) = (rng.below(5 * grid.width + 4), rng.below(5 * grid.height + 4))
      session.open(random_sheet(edit rng, width, height))
    }
    :same_size_sheet => session.open(random_sheet(edit rng, sheet.width, sheet.height))
    :overview => session.show_overview()
    :zoom => session.zoom(rng.below(session.plain.view.overview_scale() + 2))
    :pan => {
      moves = [Int.min_value(), -2, -1, 0, 1, 2, Int.max_value()]
      session.pan(moves[rng.below(moves.size)], moves[rng.below(moves.size)])
    }
  }
}

// It may be up to `margin` pins off the grid.
pub fn random_pin(edit rng: random.Rng, grid: Bitmap, margin: Int = 0) -> Pin {
  at(rng.below(grid.height + 2 * margin) - margin, rng.below(grid.width + 2 * margin) - margin)
}

// A few pins, which may be listed, repeated or just off the tablet.
fn random_report(edit rng: random.Rng, grid: Bitmap) -> List<Pin> {
  List.filled_by(rng.below(4), _ => {
    margin = if rng.below(5) == 0 { 1 } else { 0 }
    random_pin(edit rng, grid, margin)
  })
}

pub fn random_sheet(edit rng: random.Rng, width: Size, height: Size) -> Bitmap {
  random_dots(edit rng, width, height, [2, 10, 50])
}

// The share of the dots that are raised is one of `percents`.
fn random_dots(edit rng: random.Rng, width: Size, height: Size, percents: [Int]) -> Bitmap {
  percent = percents[rng.below(percents.size)]
  Bitmap.drawn_by(width, height, _ => rng.below(100) < percent)
}
