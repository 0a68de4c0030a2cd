// Estimates of what a run will cost, from its options alone.
import ./limits
import ./limits_spec
import ./setup { Setup }

// This and the next divide their limits, since the products may not fit in an Int.
pub fn has_too_many_messages(setup: Setup) -> Bool {
  claim result == limits_spec.has_too_many_messages(setup)

  // However short a run is, every honest node sends its first queries at once.
  claim result
    or not limits_spec.is_too_many_at_once(setup.honest_count() * setup.rules.sample_size)

  overlap(setup) > limits.max_messages_at_once / round(setup)
}

pub fn can_stall_long(setup: Setup) -> Bool {
  claim result == limits_spec.can_stall_long(setup)

  stall_length(setup) > limits.max_messages_without_warning / round(setup)
}

// About how many messages are on their way when each node has one poll open.
fn round(setup: Setup) -> Int {
  sample = setup.rules.sample_size
  copies = if setup.tactic is :stuff { setup.liar_count * setup.rules.quorum } else { 0 }
  (setup.node_count + copies) * sample
}

// How many polls a node can time out while the first one's messages are still on their way.
fn overlap(setup: Setup) -> Int {
  min(setup.conditions.max_delay, setup.time_limit).micros().ceil_div(setup.poll_timeout.micros())
}

// About how many polls a node has time for, if it never decides.
fn stall_length(setup: Setup) -> Int {
  longest_poll = min(setup.poll_timeout.micros(), 2 * setup.conditions.max_delay.micros())
  setup.time_limit.micros().ceil_div(longest_poll)
}
