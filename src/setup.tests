// The setups that other modules' tests share, and the test of the starting shares.
import random

// Ten honest nodes that already agree. Each poll takes exactly 20ms.
pub fn calm_setup() -> Setup {
  Setup {
    node_count: 10,
    liar_count: 0,
    tactic: :silent,
    shares: [1, 0],
    rules: Rules { sample_size: 4, quorum: 3, streak_to_decide: 5 },
    conditions: Conditions { loss: 0.0, duplication: 0.0, min_delay: 10ms, max_delay: 10ms },
    poll_timeout: 100ms,
    time_limit: 2s,
  }
}

// A small network that's drawn from the seed, with three proposals, and some liars, loss and
// copies.
pub fn rough_setup(seed: u32, tactic: Tactic) -> Setup {
  var rng = random.new(seed)
  sample_size = rng.between(1, 6)
  Setup {
    node_count: 12,
    liar_count: rng.below(6),
    tactic,
    shares: [1, 1, u32(rng.below(2))],
    rules: Rules {
      sample_size,
      quorum: rng.between(sample_size / 2 + 1, sample_size),
      streak_to_decide: rng.between(1, 4),
    },
    conditions: Conditions {
      loss: 20.0 * rng.float(),
      duplication: 20.0,
      min_delay: 1ms,
      max_delay: 60ms,
    },
    poll_timeout: 100ms,
    time_limit: 1s,
  }
}

// With so few different delays, answers, timeouts and the time limit often fall together.
pub fn tied_setup(seed: u32, tactic: Tactic) -> Setup {
  var setup = rough_setup(seed, tactic)
  setup.conditions = Conditions { ..setup.conditions, min_delay: 1us, max_delay: 3us }
  setup.poll_timeout = 5us
  setup.time_limit = 30us
  setup
}

// The run may have ended by the restart. With `has_ties`, much else is due at the same time.
pub fn restarting_setup(seed: u32, tactic: Tactic, has_ties: Bool) -> Setup {
  var setup = if has_ties { tied_setup(seed, tactic) } else { rough_setup(seed, tactic) }
  var rng = random.stream(seed, 3)
  setup.restart_time = rng.between(1, setup.time_limit.micros() + 1) * 1us
  setup
}

// Drawn runs are small and short. A large one has many nodes, and a long one many polls.
pub type Scale = large | long

pub fn scaled_up(base: Setup, scale: Scale) -> Setup {
  (node_count, streak_to_decide, time_limit) = match scale {
    :large => (300, 2, 1s)
    :long => (8, 150, 1m)
  }

  Setup {
    ..base,
    node_count,
    liar_count: node_count / 8,
    rules: Rules { sample_size: 5, quorum: 3, streak_to_decide },
    time_limit,
  }
}

fn support_for(node_count: Size, shares: Shares) -> List<Int> {
  Setup { ..calm_setup(), node_count, shares }.starting_support()
}

test support_for {
  10, [1, 1]            => [5, 5]
  11, [1, 1]            => [5, 6]
  10, [70, 30]          => [7, 3]
  10, [1, 2, 0]         => [3, 7, 0]
  10, [2, 1]            => [6, 4]  // A running total is rounded down, even from two thirds.
  5, [1, 1, 1, 1, 1, 1] => [0, 1, 1, 1, 1, 1]
}
