// Drives a tactile display of movable pins until it shows a picture.
//
// Each step reads the sensors and then sends at most one pulse. Nothing is planned further ahead,
// so the driver follows the hand as it moves, and the picture can change between any two steps.
//
// Pulses go in rounds, so that the pins at the hand can't take them all. A pulse that starts from a
// pin that has had its turn in this round is a repeat, and the next starts from one that hasn't.
//
// The picture is a view of a sheet, which may be larger than the tablet. It's worked out when the
// sheet or the view changes, so a step never looks at the sheet.
//
// In every module, a Bitmap called `grid` is passed just for its size, which is the tablet's.

pub module

part terms, step_terms, proofs/pingraph

import ./bitmap { Bitmap, Pin, is_in_reading_order, spare_bits }
import ./hand { Hand }
import ./history { History, sensed_bit }
import ./pin_state { PinState, Sensed }
import ./planner
import ./tablet {
  Direction, Pulse, Reading, Tablet, has_line, has_right_masks, is_driven, power_needed,
}
import ./view { Dot, Pan, Scale, View, is_overview_scale, is_preferred, is_right_move }

// Only a step reaches the tablet. A pulse from elsewhere would escape the step's claims, and a
// reading would use up the tablet's memory of a touch that the step has to see.
claim never uses Tablet except [Driver.step]

pub type PinLimit = planner.PinLimit

pub type Driver {
  pub readonly sheet: Bitmap,
  pub readonly view: View,
  // The pins that the view wants up. It's always the size of the tablet.
  pub readonly picture: Bitmap,
  pub readonly pin_limit: PinLimit,
  // There's one for each word of the picture.
  histories: List<History>,
  hand: Hand,
  // Whether the last pulse was a repeat.
  was_repeat: Bool = false,
} where histories.size == picture.words.size
  // Nothing past the last column is ever sensed, reported or listed.
  claim every at, history in @histories {
    (history.raised | history.listed | history.reported) & spare_bits(@picture.width, at) == 0
  }
  claim @view.shows(@sheet, @picture)
  // No pan or zoom can lose the sheet.
  claim @view.is_on(@sheet, @picture)
  claim @hand.fits(@picture.width, @picture.height)
  // Only a step can count a pulse or list a pin. This covers the methods that are added later too.
  claim every pub method except [step] {
    every pin: Pin {
      @state(pin).pulses <= (old self).state(pin).pulses
        and if @is_listed(pin) { (old self).is_listed(pin) }
    }
  }
  // Only a step can change where a pin is taken to be.
  claim every pub method except [step] {
    every pin: Pin { @state(pin).is_raised == (old self).state(pin).is_raised }
  }
  // Rule 12 of NOTES.md: a report stands until its pin is listed or the faults are forgotten.
  claim every pub method except [forget_faults] {
    every pin: Pin {
      if (old self).is_reported(pin) { @is_reported(pin) or @is_listed(pin) }
    }
  }
  // Only the caller can report a pin.
  claim every pub method except [report_stuck] {
    every pin: Pin {
      if @is_reported(pin) { (old self).is_reported(pin) }
    }
  }
  // Only a step can end a round or give a pin its turn, and no picture gives a turn back.
  claim every pub method except [step] {
    @was_repeat == old @was_repeat and every pin: Pin {
      @state(pin).has_had_turn == (old self).state(pin).has_had_turn
    }
  }

type Plan { pulse: Pulse, is_repeat: Bool }

pub type Progress =
  // A pulse was sent. Step again at once.
  | pulsed(Pulse)
  // All that's left is this many pins that fingers are blocking. Step again after a pause.
  | waiting(Int)
  // Every pin matches the picture or is in this list.
  | complete(List<Fault>)

// A listed pin. It's misleading if the picture needs it in the other position.
pub data Fault { pin: Pin, is_raised: Bool, is_misleading: Bool }

pub type Problem = wrong_picture_size | wrong_reading_size | tablet_down | no_answer

Problem is Shown {
  fn text(self) -> Text {
    match self {
      :wrong_picture_size => "the picture isn't the same size as the tablet"
      :wrong_reading_size => "the tablet isn't the same size as the picture"
      :tablet_down => "the tablet is down"
      :no_answer => "the wait for the tablet ended without an answer"
    }
  }
}

// Why a zoom was refused. `bad_scale` holds the largest scale that's allowed.
pub type ZoomRefusal = bad_scale(Int) | no_spot

ZoomRefusal is Shown {
  fn text(self) -> Text {
    match self {
      :bad_scale(largest) => "the scale has to be from 1 to {largest}"
      :no_spot => "the hand isn't on the sheet"
    }
  }
}

// Why a report was refused. This is the first of its pins that the tablet doesn't have.
pub data OffTablet { pin: Pin }

OffTablet is Shown {
  fn text(self) -> Text {
    "the tablet has no pin at row {@pin.row}, column {@pin.column}"
  }
}

// The picture has to be the size of the tablet, and becomes the sheet. No pulse will select more
// than `pin_limit` pins.
pub fn Driver.new(take picture: Bitmap, pin_limit: PinLimit) -> Driver {
  claim result.picture == old picture and result.pin_limit == pin_limit
  claim result.sheet == old picture and result.view.is_at(1, 0, 0)
  claim every pin: Pin { not result.is_listed(pin) }
  claim every pin: Pin { result.state(pin) == PinState {} }
  claim every pin: Pin { result.is_hand_on(pin) == (pin.row == 0 and pin.column == 0) }
  claim not result.is_after_repeat()

  histories = List.filled(picture.words.size, History())
  view = View.overview(picture, picture)
  Driver { sheet: picture, view, picture, pin_limit, histories, hand: Hand() }
}

// Changes the picture, whether or not the last one was finished. It has to be the size of the
// tablet, and becomes the sheet.
pub fn Driver.show(edit self, take picture: Bitmap) fails Problem {
  claim fails == not (old picture).is_same_size(old @picture)
  claim @picture == if succeeds { old picture } else { old @picture }
  claim if succeeds {
    @sheet == old picture and @view.is_at(1, 0, 0)
  } else {
    identical(self, old self)
  }

  claim @is_retargeted_from(old self)

  if not picture.is_same_size(@picture) { fail :wrong_picture_size }
  view = View.overview(picture, picture)
  @replace_picture(picture, view, new_sheet: picture)
}

// Shows a sheet of any size. One of the same size as the last keeps the view, and any other opens
// at its overview.
pub fn Driver.open(edit self, take sheet: Bitmap) {
  claim @sheet == old sheet and @is_retargeted_from(old self)
  claim if @sheet.is_same_size(old @sheet) {
    @view == old @view
  } else {
    @view.is_overview(@sheet, @picture)
  }

  view = if sheet.is_same_size(@sheet) { @view } else { View.overview(sheet, @picture) }
  @replace_picture(view.picture_of(sheet, @picture), view, new_sheet: sheet)
}

// Changes the scale, and makes the spot the top left dot of the pin that covered it. A zoom to the
// present scale changes nothing.
pub fn Driver.zoom(edit self, scale: Int) fails ZoomRefusal {
  spec earlier = old self
  spec is_in_range = 1 <= scale <= earlier.overview_scale()

  claim succeeds == (is_in_range and any dot: Dot { earlier.is_under_hand(dot) })
  claim if fails or scale == earlier.view.scale { identical(self, earlier) }
  claim @sheet == earlier.sheet and @is_retargeted_from(earlier)
  claim if succeeds { @view.scale == scale }

  // Rule 10: the spot stays under the same pin, and at a new scale it's that pin's top left dot.
  claim every spot: Dot {
    every pin: Pin {
      if earlier.is_spot(spot) and earlier.view.covers(pin, spot) {
        @view.covers(pin, spot) and (@view == earlier.view or @view.starts_at(pin, spot))
      }
    }
  }

  largest = @overview_scale()
  if not (1 <= scale <= largest) { fail :bad_scale(largest) }
  spot = @spot() else fail :no_spot
  if scale != @view.scale { @change_view(@view.zoomed(scale, spot)) }
}

// Moves the view by this many pins, and returns how many it really moved. Positive numbers bring in
// more of the sheet from below and from the right. It goes no further once it reaches an edge.
pub fn Driver.pan(edit self, rows: Int, columns: Int) -> Pan {
  spec scale = (old @view).scale
  spec corner = (old @view).corner

  claim @sheet == old @sheet and @is_retargeted_from(old self)
  claim @view.is_at(scale, corner.row + result.rows * scale, corner.column + result.columns * scale)
  claim is_right_move(rows, result.rows, corner.row, scale, @picture.height, @sheet.height)
  claim is_right_move(columns, result.columns, corner.column, scale, @picture.width, @sheet.width)

  moved = @view.limit_pan(Pan { rows, columns }, @sheet, @picture)
  @change_view(@view.panned(moved))
  moved
}

// Goes back to the view of the whole sheet.
pub fn Driver.show_overview(edit self) {
  claim @sheet == old @sheet and @is_retargeted_from(old self)
  claim @view.is_overview(@sheet, @picture)

  @change_view(View.overview(@sheet, @picture))
}

// The smallest scale at which the whole sheet fits.
pub fn Driver.overview_scale(self) -> Scale {
  claim is_overview_scale(result, @sheet, @picture)

  View.overview(@sheet, @picture).scale
}

// The first raised dot under the hand, in the sheet's reading order, or else the first dot of the
// sheet that's under it. The hand is where the last step felt it.
pub fn Driver.spot(self) -> Dot? {
  claim (result is none) == every dot: Dot { not @is_under_hand(dot) }
  claim if result is some(spot) { @is_spot(spot) }

  @view.spot(@sheet, @picture, @hand)
}

fn Driver.change_view(edit self, view: View) {
  proved require view.is_on(@sheet, @picture)
  claim @view == view and @sheet == old @sheet and @is_retargeted_from(old self)

  @replace_picture(view.picture_of(@sheet, @picture), view, new_sheet: none)
}

// Puts a new picture in place, with the view that gives it. The sheet is only passed if it's new,
// so that a zoom or a pan doesn't copy it.
fn Driver.replace_picture(edit self, take picture: Bitmap, view: View, take new_sheet: Bitmap?) {
  proved require picture.is_same_size(@picture)
  proved require view.shows(new_sheet else @sheet, picture)
  proved require view.is_on(new_sheet else @sheet, picture)
  claim @picture == old picture and @view == view and @sheet == (old new_sheet else old @sheet)
  claim @is_retargeted_from(old self)

  // This has to come first, since it needs the old picture to tell which pins have changed.
  @retarget(picture)
  @picture = picture
  @view = view
  if take new_sheet is some(sheet) { @sheet = sheet }
}

// Stops holding earlier pulses against each pin that the next picture wants the other way.
fn Driver.retarget(edit self, next: Bitmap) {
  proved require next.is_same_size(@picture)
  claim every pin: Pin {
    was = (old self).state(pin)
    @state(pin) == if next.has(pin) == @picture.has(pin) { was } else { was.retargeted() }
  }

  for at, wanted in next.words { @histories[at].retarget(wanted ^ @picture.words[at]) }
}

// Reads the sensors, and sends the next pulse if there's one to send. After a failure it's safe to
// step again. Its longer claims are spelled out in step_terms.stet.
pub fn Driver.step(edit self) -> Progress fails Problem uses Tablet {
  // What it answers. It fails just when the tablet lets it down.
  claim Tablet.read.calls.size == 1 and Tablet.pulse.calls.size <= 1
  claim succeeds == (was_read(old @picture) and (Tablet.pulse never called or was_confirmed()))
  claim if succeeds { tells_what_it_sent(result) }
  claim if succeeds and result is :waiting(count) {
    count > 0 and only_waits_for_fingers(old self, self)
  }

  // Rules 1 and 2 of NOTES.md: a pulse is safe. It also leaves out listed and blocked pins.
  claim before Tablet.pulse(pulse) { power_needed(pulse) <= old @pin_limit }
  claim before Tablet.pulse(pulse) { has_right_masks(pulse, old @picture) }
  claim before Tablet.pulse(pulse) {
    last Tablet.read returned :sensed(reading)
      and only_corrects(pulse, reading.raised, old @picture)
  }

  claim before Tablet.pulse(pulse) {
    last Tablet.read returned :sensed(reading) and every pin: Pin {
      if is_driven(pulse, pin) { (old self).is_due_on(pin, reading) }
    }
  }

  // Rule 3: complete means complete.
  claim if succeeds and result is :complete(faults) { has_just_the_listed_pins(faults, self) }
  claim if succeeds and result is :complete(faults) {
    last Tablet.read returned :sensed(reading)
      and is_accounted_for(reading.raised, @picture, faults)
  }

  claim if succeeds and result is :complete(faults) {
    last Tablet.read returned :sensed(reading) and is_marked_truly(faults, reading.raised, @picture)
  }

  // Rule 5: at least every second pulse includes a due pin that's nearest to the hand. Only the
  // pulse after a repeat may leave it out, that one is never a repeat, and nothing else makes one.
  claim Tablet.pulse never called or started_from_nearest_allowed(old self, self)
  claim if Tablet.pulse never called {
    @is_after_repeat() == (old self).is_after_repeat()
  } else if (old self).is_after_repeat() {
    not @is_after_repeat()
  } else {
    included_nearest(old self, self)
  }

  // Rules 4 and 7: no pin is listed under a finger, or without a report or its three pulses.
  claim only_lists_with_cause(old self, self)

  // Rule 12: a report is never lost.
  claim lists_reported_pins(old self, self)

  // Rule 13: no finger takes a warning away.
  claim only_unlists_pins_that_moved(old self, self)

  // Rule 15: the unfinished pins go by the last reading.
  claim pins_follow_the_reading(old self, self)

  // All that it remembers, which the rules in proved.stet build on, and what it leaves alone.
  claim every pin: Pin { @state(pin) == (old self).state_after_step(pin) }
  claim hand_follows_the_reading(old self, self)
  claim @picture == old @picture and @pin_limit == old @pin_limit
  claim @sheet == old @sheet and @view == old @view

  reading = read_sensors(@picture) catch problem {
    // The lost reading may have been the only one to show a finger.
    @reset_all_pulses()
    fail problem
  }

  @observe(reading)
  prove every pin: Pin {
    @is_owed(pin) == ((old self).is_due_on(pin, reading) and not (old self).state(pin).has_had_turn)
  }

  prove (every pin: Pin { not @is_owed(pin) }) == (old self).is_round_over_on(reading)
  if @is_round_over() { @start_round() }
  prove every pin: Pin {
    @state(pin).has_had_turn == (old self).has_had_turn_on(pin, reading)
  }

  prove every pin: Pin { @may_start(pin) == (old self).may_start_on(pin, reading) }
  unfinished = @unfinished_count()
  if unfinished == 0 {
    @reset_pulses_if_in_place()
    return :complete(@faults())
  }

  Plan { pulse, is_repeat } = @next_pulse() else {
    @reset_pulses_if_in_place()
    return :waiting(unfinished)
  }

  @was_repeat = is_repeat
  send(pulse) catch problem {
    @record(pulse, is_confirmed: false)
    fail problem
  }

  @record(pulse, is_confirmed: true)
  :pulsed(pulse)
}

// The listed pins, in reading order. Each was wrong after three pulses or was reported, so it's
// taken to be stuck, though it may be sound.
pub fn Driver.faults(self) -> List<Fault> {
  claim every pin: Pin {
    if @is_listed(pin) { is_among(pin, result) }
  }

  claim every fault in result { @is_accurate(fault) and @picture.is_on_grid(fault.pin) }

  @picture.map_pins(
    (at, _) => @histories[at].listed,
    (pin, at, bit) => {
      is_raised = (@histories[at].raised >> bit) & 1 == 1
      is_wanted = (@picture.words[at] >> bit) & 1 == 1
      Fault { pin, is_raised, is_misleading: is_raised != is_wanted }
    },
  )
}

// The pins that are listed, or whose reports still stand, in reading order. These are the ones to
// save, and to report on the next run.
pub fn Driver.suspect_pins(self) -> List<Pin> {
  // Rule 14.
  claim every pin: Pin { result.has(pin) == (@is_listed(pin) or @is_reported(pin)) }
  claim is_in_reading_order(result)

  @picture.pick_pins((at, _) => @histories[at].suspect())
}

// The pins that aren't listed, and that the last reading showed the other way from the picture, in
// reading order. Before any reading, every pin counts as down.
pub fn Driver.unfinished_pins(self) -> List<Pin> {
  // Rule 15.
  claim every pin: Pin {
    result.has(pin) == (not @is_listed(pin) and @state(pin).is_raised != @picture.has(pin))
  }

  claim is_in_reading_order(result)

  proof bitmap.pins_have_bits(@picture)
  @picture.pick_pins((at, wanted) => @histories[at].unfinished(wanted))
}

// Reports pins that are known to be stuck. Each is listed by the next step whose reading shows no
// finger on it, and needs no pulses first. If any pin is off the tablet, nothing changes.
pub fn Driver.report_stuck(edit self, pins: [Pin]) fails OffTablet {
  claim fails == any pin in pins { not (old @picture).is_on_grid(pin) }
  claim if fails OffTablet { pin: told } {
    any at, pin in pins {
      pin == told
        and not @picture.is_on_grid(pin)
        and every earlier in pins[..at] { @picture.is_on_grid(earlier) }
    }
  }

  claim if fails { identical(self, old self) }
  claim every pin: Pin {
    was = (old self).state(pin)
    @state(pin) == if succeeds and pins.has(pin) { was.reported() } else { was }
  }

  claim @hand == old @hand and @picture == old @picture and @pin_limit == old @pin_limit
  claim @sheet == old @sheet and @view == old @view

  if pins.first_where(pin => not @picture.is_on_grid(pin)) is some(pin) { fail OffTablet { pin } }
  for done, pin in pins {
    invariant every other: Pin {
      was = (old self).state(other)
      @state(other) == if pins[..done].has(other) { was.reported() } else { was }
    }

    @report_pin(pin)
  }
}

fn Driver.report_pin(edit self, pin: Pin) {
  proved require @picture.is_on_grid(pin)
  claim every other: Pin {
    was = (old self).state(other)
    @state(other) == if other == pin { was.reported() } else { was }
  }

  proof bitmap.spare_bits_of_row(@picture.width, pin.row, pin.column / 64)
  proof bitmap.word_has_its_own_pins(@picture, pin.row, pin.column / 64)
  (at, bit) = @picture.locate(pin)
  @histories[at].report(bit)
}

// Empties the list of faults, drops any reports and gives every pin a fresh three pulses, as after
// a cleaning.
pub fn Driver.forget_faults(edit self) {
  claim every pin: Pin { not @is_listed(pin) and not @is_reported(pin) }
  claim every pin: Pin { @state(pin) == (old self).state(pin).with_faults_forgotten() }
  claim @hand == old @hand and @picture == old @picture and @pin_limit == old @pin_limit
  claim @sheet == old @sheet and @view == old @view

  for edit history in @histories { history.forget_faults() }
}

fn read_sensors(grid: Bitmap) -> Reading fails Problem {
  match Tablet.read() {
    :sensed(reading) => {
      fits = reading.raised.is_same_size(grid)
        and reading.touching.is_same_size(grid)
        and reading.touched.is_same_size(grid)
      if not fits { fail :wrong_reading_size }
      reading
    }
    :down => fail :tablet_down
    :timed_out | :canceled | :malformed => fail :no_answer
  }
}

fn send(pulse: Pulse) fails Problem {
  match Tablet.pulse(pulse) {
    :sent => {}
    :down => fail :tablet_down
    :timed_out | :canceled | :malformed => fail :no_answer
  }
}

fn Driver.observe(edit self, reading: Reading) {
  proved require is_readable(reading, @picture)
  claim terminates
  claim every pin: Pin { @state(pin) == (old self).state_on_reading(pin, reading) }
  claim every pin: Pin { @is_hand_on(pin) == (old self).is_felt(pin, reading) }

  for at, wanted in @picture.words {
    invariant every other, history in @histories {
      (history.raised | history.listed | history.reported) & spare_bits(@picture.width, other) == 0
    }

    invariant every other in at..@histories.size { @histories[other] == (old @histories)[other] }
    invariant every other in 0..at {
      every bit in 0..64 {
        sensed = sensed_bit(
          reading.raised.words[other],
          reading.touching.words[other],
          reading.touched.words[other],
          bit,
        )
        @histories[other].pin(bit)
          == (old @histories)[other].pin(bit).observed(has_bit(@picture.words[other], bit), sensed)
      }
    }

    prove (wanted | reading.raised.words[at]) & spare_bits(@picture.width, at) == 0
    touching = reading.touching.words[at]
    @histories[at].observe(wanted, reading.raised.words[at], touching, reading.touched.words[at])
  }

  @hand.move_to(if reading.touching.is_blank() { reading.touched } else { reading.touching })
}

fn Driver.reset_all_pulses(edit self) {
  claim every pin: Pin { @state(pin) == (old self).state(pin).with_pulses_reset() }

  for edit history in @histories { history.reset_pulses(u64.max_value()) }
}

fn Driver.reset_pulses_if_in_place(edit self) {
  claim every pin: Pin {
    @state(pin) == (old self).state(pin).with_pulses_reset_if_in_place(@picture.has(pin))
  }

  for at, wanted in @picture.words { @histories[at].reset_pulses_if_in_place(wanted) }
}

fn Driver.is_round_over(self) -> Bool {
  claim result == every pin: Pin { not @is_owed(pin) }

  for at, wanted in @picture.words {
    if @histories[at].owed(wanted) == 0 { continue }
    proof bitmap.word_has_a_pin(@picture, at, @histories[at].owed(wanted))
    return false
  }

  true
}

fn Driver.start_round(edit self) {
  claim every pin: Pin { @state(pin) == (old self).state(pin).in_new_round() }

  for edit history in @histories { history.start_round() }
}

fn Driver.unfinished_count(self) -> Int {
  claim result >= 0
  claim (result > 0) == any pin: Pin { @is_unfinished(pin) }

  var count = 0
  for at, wanted in @picture.words {
    invariant count >= 0
    invariant (count == 0)
      == every done in 0..at { @histories[done].unfinished(@picture.words[done]) == 0 }

    count += @histories[at].unfinished(wanted).count_ones()
  }

  proof unfinished_words_have_pins(self)
  count
}

// Plans a pulse around the due pin that's nearest to the hand, or after a repeat, around the
// nearest that hasn't had its turn.
fn Driver.next_pulse(self) -> Plan? {
  claim terminates
  claim if result is some(plan) {
    power_needed(plan.pulse) <= @pin_limit and has_right_masks(plan.pulse, @picture)
  }

  claim (result is none) == every pin: Pin { not @may_start(pin) }
  claim if result is some(plan) {
    every pin: Pin {
      if is_driven(plan.pulse, pin) {
        @is_due(pin) and @picture.has(pin) == (plan.pulse.direction is :raise)
      }
    }
  }

  claim if result is some(plan) {
    any first: Pin {
      is_driven(plan.pulse, first)
        and @may_start(first)
        and plan.is_repeat == @state(first).has_had_turn
        and every other: Pin {
          if @may_start(other) { @is_as_near(first, other) }
        }
    }
  }

  due = @picture.map_words((at, wanted) => @histories[at].due(wanted))
  proof bitmap.pins_have_bits(@picture)
  prove every pin: Pin { due.has(pin) == @is_due(pin) }
  start = try if @was_repeat { @hand.nearest(@owed_bitmap()) } else { @hand.nearest(due) }
  is_raising = @picture.has(start)
  direction: Direction = if is_raising { :raise } else { :lower }
  movable = @picture.map_words((at, wanted) => {
    due.words[at] & if is_raising { wanted } else { ~wanted }
  })

  prove every pin: Pin {
    movable.has(pin) == (due.has(pin) and @picture.has(pin) == is_raising)
  }

  prove movable.has(start)
  pulse = planner.plan(movable, start, direction, @pin_limit)
  Plan { pulse, is_repeat: @has_had_turn(start) }
}

fn Driver.owed_bitmap(self) -> Bitmap {
  claim result.is_same_size(@picture)
  claim every pin: Pin { result.has(pin) == @is_owed(pin) }

  proof bitmap.pins_have_bits(@picture)
  @picture.map_words((at, wanted) => @histories[at].owed(wanted))
}

fn Driver.has_had_turn(self, pin: Pin) -> Bool {
  proved require @picture.is_on_grid(pin)
  claim result == @state(pin).has_had_turn

  (at, bit) = @picture.locate(pin)
  (@histories[at].had_turn >> bit) & 1 == 1
}

fn Driver.record(edit self, pulse: Pulse, is_confirmed: Bool) {
  proved require has_right_masks(pulse, @picture)
  claim every pin: Pin {
    was = (old self).state(pin)
    @state(pin)
      == if @picture.is_on_grid(pin) and is_driven(pulse, pin) {
        was.pulsed(is_confirmed)
      } else {
        was
      }
  }

  for row in 0..@picture.height {
    if not has_line(pulse.rows, row) { continue }
    for index, selected in pulse.columns {
      invariant every pin: Pin {
        was = (old self).state(pin)
        is_done = @picture.is_on_grid(pin)
          and (pin.row < row or (pin.row == row and pin.column < 64 * index))
        @state(pin)
          == if is_done and is_driven(pulse, pin) { was.pulsed(is_confirmed) } else { was }
      }

      proof bitmap.word_has_its_own_pins(@picture, row, index)
      @histories[row * @picture.stride + index].record_pulse(selected, is_confirmed)
    }
  }
}
