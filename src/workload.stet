// Estimates of what a run will cost, from its options alone.
import ./simulation { Setup }

spec fn round_of(setup: Setup) -> Int {
  sample = setup.rules.sample_size
  setup.node_count * sample
    + if setup.tactic is :stuff { setup.liar_count * sample * setup.rules.quorum } else { 0 }
}

pub spec fn is_within_limit(setup: Setup) -> Bool {
  shorter = min(setup.conditions.max_delay.micros(), setup.time_limit.micros())
  round_of(setup) * shorter.ceil_div(setup.poll_timeout.micros()) <= 10_000_000
}
