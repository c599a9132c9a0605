// A tablet in memory, with fingers that you can put on it and pins that you can jam.
//
// It moves one pin at a time, and shares none of the driver's bit tricks. As a Tablet, it panics at
// a pulse that breaks one of the hardware's rules, so any test that uses it checks those rules too.

pub module

import ./bitmap { Bitmap, Pin }
import ./tablet { Pulse, Reading, Tablet }

// A light finger lets pins move under it. A firm one pushes them down and holds them there.
pub type Pressure = light | firm

pub type BadPulse = over_limit | off_grid | already_there

pub type Simulator {
  pin_limit: Int,
  pub readonly raised: Bitmap,
  pub readonly jammed: Bitmap,
  pub readonly touching: Bitmap,
  pressed: Bitmap,
  touched: Bitmap,
  // The pins that have moved without a pulse since the last reading, which a driver can't know of.
  disturbed: Bitmap,
  pub readonly pulse_count: Int = 0,
}

// Returns a tablet whose pins are all down, and whose supply can move `pin_limit` of them at once.
pub fn Simulator.new(width: Size, height: Size, pin_limit: Int) -> Simulator {
  blank = Bitmap(width, height)
  Simulator {
    pin_limit,
    raised: blank,
    jammed: blank,
    touching: blank,
    pressed: blank,
    touched: blank,
    disturbed: blank,
  }
}

// Puts one more finger down. It covers the pins within `radius` of its center, and may hang over
// the edge.
pub fn Simulator.place_finger(edit self, center: Pin, radius: Size, pressure: Pressure) {
  for row in max(0, center.row - radius)..min(@raised.height, center.row + radius + 1) {
    for column in max(0, center.column - radius)..min(@raised.width, center.column + radius + 1) {
      if (row - center.row).pow(2) + (column - center.column).pow(2) > radius.pow(2) { continue }
      pin = Pin { row, column }
      @touching.set(pin, true)
      @touched.set(pin, true)
      if pressure is :firm {
        @pressed.set(pin, true)
        @push(pin, false)
      }
    }
  }
}

pub fn Simulator.lift_fingers(edit self) {
  @touching.clear()
  @pressed.clear()
}

// Sticks a pin where it is now, or frees it.
pub fn Simulator.set_jammed(edit self, pin: Pin, is_jammed: Bool) { @jammed.set(pin, is_jammed) }

// Moves a pin without a pulse, as when it slips, unless something holds it.
pub fn Simulator.push(edit self, pin: Pin, is_up: Bool) {
  if @raised.has(pin) == is_up or @is_held(pin, is_up) { return }
  @raised.set(pin, is_up)
  @disturbed.set(pin, true)
}

fn Simulator.is_held(self, pin: Pin, is_going_up: Bool) -> Bool {
  @jammed.has(pin) or (is_going_up and @pressed.has(pin))
}

pub fn Simulator.scan(edit self) -> Reading {
  @disturbed.clear()
  Reading { raised: @raised, touching: @touching, touched: replace(edit @touched, @touching) }
}

// Carries out a pulse, or moves nothing if it breaks a rule.
pub fn Simulator.apply(edit self, pulse: Pulse) fails BadPulse {
  pins = pulse.pins()
  is_up = pulse.direction is :raise
  if pins.size > @pin_limit { fail :over_limit }
  if not pins.all(pin => @raised.is_on_grid(pin)) { fail :off_grid }
  if pins.any(pin => @raised.has(pin) == is_up and not @disturbed.has(pin)) { fail :already_there }
  for pin in pins {
    if not @is_held(pin, is_up) { @raised.set(pin, is_up) }
  }

  @pulse_count += 1
}

pub Simulator is Tablet {
  fn read(edit self) -> Tablet.read { :sensed(@scan()) }

  fn pulse(edit self, pulse: Pulse) -> Tablet.pulse {
    @apply(pulse) catch problem {
      match problem {
        :over_limit => panic("a pulse selected more pins than the supply can move")
        :off_grid => panic("a pulse selected a pin that's off the grid")
        :already_there => panic("a pulse drove a pin that was already there")
      }
    }

    :sent
  }
}
