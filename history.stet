// What the driver remembers about the 64 pins of one word. Each field has a bit for each pin, so
// every rule here is applied to all of them at once.

pub type History {
  // As last sensed.
  pub readonly raised: u64 = 0,
  // Pulsed in vain, and under a finger ever since.
  blocked: u64 = 0,
  // Pulsed at least this often since the pin was last touched or given a new place to go. A pulse
  // that works counts too, or pins that keep slipping back could use up every pulse forever.
  pulsed_once: u64 = 0,
  pulsed_twice: u64 = 0,
  pulsed_thrice: u64 = 0,
  // Found wrong after three such pulses, and not seen to move since.
  pub readonly faulty: u64 = 0,
}

pub fn History.new() -> History { History {} }

// Takes in a reading.
pub inline fn History.observe(edit self, wanted: u64, raised: u64, touching: u64, touched: u64) {
  wrong = raised ^ wanted
  moved = raised ^ @raised
  @excuse(touching | touched)
  @faulty = (@faulty & ~moved) | (@pulsed_thrice & wrong)
  @blocked &= touching & wrong
  @raised = raised
}

// The pins count as blocked from now, until a reading shows that they moved or have no finger on.
pub inline fn History.record_pulse(edit self, selected: u64) {
  @blocked |= selected
  @pulsed_thrice |= @pulsed_twice & selected
  @pulsed_twice |= @pulsed_once & selected
  @pulsed_once |= selected
}

// Stops holding earlier pulses against these pins.
pub inline fn History.excuse(edit self, pins: u64) {
  @pulsed_once &= ~pins
  @pulsed_twice &= ~pins
  @pulsed_thrice &= ~pins
}

// These pins have a new place to go, so earlier pulses say nothing about them.
pub inline fn History.retarget(edit self, changed: u64) {
  @blocked &= ~changed
  @excuse(changed)
}

pub inline fn History.forget_faults(edit self) {
  @retarget(@faulty)
  @faulty = 0
}

// The pins that still have to move.
pub inline fn History.unfinished(self, wanted: u64) -> u64 { (@raised ^ wanted) & ~@faulty }

// The unfinished pins that are worth a pulse now.
pub inline fn History.due(self, wanted: u64) -> u64 { @unfinished(wanted) & ~@blocked }
