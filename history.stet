// What the driver remembers about the 64 pins of one word. Each field has a bit for each pin, so
// every rule here is applied to all of them at once.

pub type History {
  // As last sensed.
  pub readonly raised: u64 = 0,
  // Pulsed in vain, and under a finger ever since.
  blocked: u64 = 0,
}

pub fn History.new() -> History { History {} }

// Takes in a reading.
pub inline fn History.observe(edit self, wanted: u64, raised: u64, touching: u64) {
  @blocked &= touching & (raised ^ wanted)
  @raised = raised
}

// The pins count as blocked from now, until a reading shows that they moved or have no finger on.
pub inline fn History.record_pulse(edit self, selected: u64) { @blocked |= selected }

// These pins have a new place to go, so earlier pulses say nothing about them.
pub inline fn History.retarget(edit self, changed: u64) { @blocked &= ~changed }

// The pins that still have to move.
pub inline fn History.unfinished(self, wanted: u64) -> u64 { @raised ^ wanted }

// The unfinished pins that are worth a pulse now.
pub inline fn History.due(self, wanted: u64) -> u64 { @unfinished(wanted) & ~@blocked }
