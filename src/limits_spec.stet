// The limits as README.md gives them, for claims to hold the checks to. Each function is true of
// what's over its limit. They share no number or helper with the checks, on purpose, since one slip
// would then change both.
import ./setup { Setup }

// The spec of options.Plan.check_size.
pub spec fn has_too_many_runs(node_count: Int, run_count: Int) -> Bool {
  node_count * run_count > 30_000_000
}

// The spec of workload.has_too_many_messages.
pub spec fn has_too_many_messages(setup: Setup) -> Bool {
  shorter = min(setup.conditions.max_delay.micros(), setup.time_limit.micros())
  is_too_many_at_once(round_of(setup) * shorter.ceil_div(setup.poll_timeout.micros()))
}

pub spec fn is_too_many_at_once(message_count: Int) -> Bool { message_count > 10_000_000 }

// The spec of workload.can_stall_long.
pub spec fn can_stall_long(setup: Setup) -> Bool {
  shorter = min(setup.poll_timeout.micros(), 2 * setup.conditions.max_delay.micros())
  round_of(setup) * setup.time_limit.micros().ceil_div(shorter) > 30_000_000
}

spec fn round_of(setup: Setup) -> Int {
  sample = setup.rules.sample_size
  setup.node_count * sample
    + if setup.tactic is :stuff { setup.liar_count * sample * setup.rules.quorum } else { 0 }
}

// The spec of options.Focus.check_step.
pub spec fn has_too_many_steps(step: Duration, time_limit: Duration) -> Bool {
  10_000 * step.micros() < time_limit.micros()
}

// The spec of the limit in options.Focus.followed.
pub spec fn is_too_many_to_follow(node_count: Int) -> Bool { node_count > 1000 }
