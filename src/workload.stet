// Estimates of what a run will cost, from its options alone.
import ./simulation { Setup }

spec fn round_of(setup: Setup) -> Int {
  sample = setup.rules.sample_size
  setup.node_count * sample
    + if setup.tactic is :stuff { setup.liar_count * sample * setup.rules.quorum } else { 0 }
}

pub spec fn is_within_limit(setup: Setup) -> Bool {
  shorter = min(setup.conditions.max_delay.micros(), setup.time_limit.micros())
  round_of(setup) * shorter.ceil_div(setup.poll_timeout.micros()) <= 10_000_000
}

pub spec fn needs_warning(setup: Setup) -> Bool {
  shorter = min(setup.poll_timeout.micros(), 2 * setup.conditions.max_delay.micros())
  round_of(setup) * setup.time_limit.micros().ceil_div(shorter) > 30_000_000
}

// This and the next divide their limits, since the products may not fit in an Int.
pub fn is_too_large(setup: Setup) -> Bool {
  claim result == not is_within_limit(setup)

  // However short a run is, every honest node sends its first queries at once.
  claim result or setup.honest_count() * setup.rules.sample_size <= 10_000_000

  overlap(setup) > 10_000_000 / round(setup)
}

pub fn can_stall_long(setup: Setup) -> Bool {
  claim result == needs_warning(setup)

  stall_length(setup) > 30_000_000 / round(setup)
}

// About how many messages are on their way when each node has one poll open.
fn round(setup: Setup) -> Int {
  sample = setup.rules.sample_size
  copies = if setup.tactic is :stuff { setup.liar_count * setup.rules.quorum } else { 0 }
  (setup.node_count + copies) * sample
}

// How many polls a node can time out while the first one's messages are still on their way.
fn overlap(setup: Setup) -> Int {
  min(setup.conditions.max_delay, setup.time_limit).micros().ceil_div(setup.poll_timeout.micros())
}

// About how many polls a node has time for, if it never decides.
fn stall_length(setup: Setup) -> Int {
  longest_poll = min(setup.poll_timeout.micros(), 2 * setup.conditions.max_delay.micros())
  setup.time_limit.micros().ceil_div(longest_poll)
}
