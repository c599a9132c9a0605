// The plain version of the driver, which says what each call should answer. It goes a pin at a
// time, counts pulses with a number, and calls none of the real driver's code.
import /bitmap { Bitmap, Pin }
import /pingraph { Fault, Progress, ZoomRefusal }
import /tablet { Pulse, Reading }
import ./pins { all_pins, at, pins_in }
import ./plain_planner { plain_plan }
import ./plain_view { PlainView }

pub type PlainDriver {
  pub readonly view: PlainView,
  pin_limit: Int,
  // In reading order.
  pins: List<PlainPin>,
  hand: List<Pin> = [at(0, 0)],
  pub readonly was_repeat: Bool = false,
}

type PlainPin {
  pin: Pin,
  is_wanted: Bool = false,
  is_raised: Bool = false,
  was_raised_untouched: Bool = false,
  pulses: Int = 0,
  is_blocked: Bool = false,
  is_listed: Bool = false,
  is_reported: Bool = false,
  has_had_turn: Bool = false,
}

// It starts with a blank picture.
pub fn PlainDriver.new(width: Size, height: Size, pin_limit: Int) -> PlainDriver {
  sheet = Bitmap(width, height)
  pins = all_pins(sheet).map(pin => PlainPin { pin })
  PlainDriver { view: PlainView { width, height, sheet }, pin_limit, pins }
}

// A step is `observe` and then `act`, or just `lose_reading`.

pub fn PlainDriver.observe(edit self, reading: Reading) {
  for edit plain in @pins { plain.observe(reading) }

  felt = pins_in(if reading.touching.is_blank() { reading.touched } else { reading.touching })
  if not felt.is_empty() { @hand = felt }

  is_round_over = @pins.all(plain => plain.has_had_turn or not plain.is_due())
  if is_round_over {
    for edit plain in @pins { plain.has_had_turn = false }
  }
}

fn PlainPin.observe(edit self, reading: Reading) {
  @is_raised = reading.raised.has(@pin)
  if not reading.touched.has(@pin) {
    if @is_raised != @was_raised_untouched { @is_listed = false }
    @was_raised_untouched = @is_raised
  }

  if reading.touched.has(@pin) { @pulses = 0 }
  if not @is_wrong() or not reading.touching.has(@pin) { @is_blocked = false }
  if @is_wrong() and @pulses >= 3 { @is_listed = true }
  if @is_reported and not reading.touched.has(@pin) { @is_listed = true }
  if @is_listed { @is_reported = false }
}

// `is_confirmed` is how the tablet answers, if there's a pulse to send.
pub fn PlainDriver.act(edit self, is_confirmed: Bool) -> Progress {
  if @due_pins().is_empty() {
    for edit plain in @pins {
      if not plain.is_wrong() { plain.pulses = 0 }
    }

    unfinished = @unfinished_pins().size
    return if unfinished == 0 { :complete(@faults()) } else { :waiting(unfinished) }
  }

  starts = @pins_where(plain => plain.is_due() and not (@was_repeat and plain.has_had_turn))
  start = @nearest(starts) else panic("a round ends once every due pin has had its turn")
  pulse = @pulse_from(start)
  @was_repeat = @has_had_turn(start)
  for edit plain in @pins {
    if not pulse.selects(plain.pin) { continue }
    plain.has_had_turn = true
    if is_confirmed {
      plain.pulses += 1
      plain.is_blocked = true
    }
  }

  :pulsed(pulse)
}

// The spare budget goes to any due pins, whether or not they've had their turn.
fn PlainDriver.pulse_from(self, start: Pin) -> Pulse {
  is_raising = @pins_where(plain => plain.is_wanted).has(start)
  var movable = Bitmap(@view.width, @view.height)
  for plain in @pins {
    movable.set(plain.pin, plain.is_due() and plain.is_wanted == is_raising)
  }

  plain_plan(movable, start, if is_raising { :raise } else { :lower }, @pin_limit)
}

pub fn PlainDriver.lose_reading(edit self) {
  for edit plain in @pins { plain.pulses = 0 }
}

// Reports and cleanings.

// If the report is refused, this returns its first pin that's off the tablet.
pub fn PlainDriver.report_stuck(edit self, pins: [Pin]) -> Pin? {
  if pins.first_where(pin => not @pins.any(plain => plain.pin == pin)) is some(off) { return off }
  for edit plain in @pins {
    if pins.has(plain.pin) and not plain.is_listed { plain.is_reported = true }
  }

  none
}

pub fn PlainDriver.forget_faults(edit self) {
  for edit plain in @pins {
    plain = PlainPin { ..plain, pulses: 0, is_listed: false, is_reported: false }
  }
}

// Sheets and views. A picture is just a sheet of the tablet's size.

pub fn PlainDriver.open(edit self, sheet: Bitmap) {
  @view.open(sheet)
  @follow_view()
}

pub fn PlainDriver.show_overview(edit self) {
  @view.show_overview()
  @follow_view()
}

pub fn PlainDriver.zoom(edit self, scale: Int) -> ZoomRefusal? {
  largest = @view.overview_scale()
  if scale < 1 or scale > largest { return :bad_scale(largest) }
  spot = @spot() else return :no_spot
  @view.zoom(scale, spot)
  @follow_view()
  none
}

pub fn PlainDriver.pan(edit self, rows: Int, columns: Int) -> (Int, Int) {
  moved = @view.pan(rows, columns)
  @follow_view()
  moved
}

// A new view or sheet is a new picture.
fn PlainDriver.follow_view(edit self) {
  picture = @view.picture()
  for edit plain in @pins {
    if picture.has(plain.pin) == plain.is_wanted { continue }
    plain = PlainPin { ..plain, is_wanted: not plain.is_wanted, pulses: 0, is_blocked: false }
  }
}

// What can be asked at any time.

pub fn PlainDriver.faults(self) -> List<Fault> {
  @pins.filter(plain => plain.is_listed).map(plain => {
    Fault { pin: plain.pin, is_raised: plain.is_raised, is_misleading: plain.is_wrong() }
  })
}

pub fn PlainDriver.suspect_pins(self) -> List<Pin> {
  @pins_where(plain => plain.is_listed or plain.is_reported)
}

pub fn PlainDriver.unfinished_pins(self) -> List<Pin> {
  @pins_where(plain => plain.is_unfinished())
}

pub fn PlainDriver.due_pins(self) -> List<Pin> { @pins_where(plain => plain.is_due()) }

pub fn PlainDriver.has_had_turn(self, pin: Pin) -> Bool {
  @pins_where(plain => plain.has_had_turn).has(pin)
}

pub fn PlainDriver.spot(self) -> Pin? { @view.spot(@hand) }

// Of the pins that are nearest to the hand, this gives the first.
pub fn PlainDriver.nearest(self, pins: [Pin]) -> Pin? {
  pins.min_by(pin => {
    @hand.map(touch => (touch.row - pin.row).pow(2) + (touch.column - pin.column).pow(2)).min()
      else panic("the hand is always somewhere")
  })
}

fn PlainDriver.pins_where(self, passes: fn(PlainPin) -> Bool) -> List<Pin> {
  @pins.filter(passes).map(plain => plain.pin)
}

fn PlainPin.is_wrong(self) -> Bool { @is_raised != @is_wanted }

fn PlainPin.is_unfinished(self) -> Bool { @is_wrong() and not @is_listed }

fn PlainPin.is_due(self) -> Bool { @is_unfinished() and not @is_blocked }
