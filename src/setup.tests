// Ten honest nodes that already agree. Each poll takes exactly 20ms.
pub fn calm_setup() -> Setup {
  Setup {
    node_count: 10,
    liar_count: 0,
    tactic: :silent,
    shares: [1, 0],
    rules: Rules { sample_size: 4, quorum: 3, streak_to_decide: 5 },
    conditions: Conditions { loss: 0.0, duplication: 0.0, min_delay: 10ms, max_delay: 10ms },
    poll_timeout: 100ms,
    time_limit: 2s,
  }
}

fn support_for(node_count: Size, shares: Shares) -> List<Int> {
  Setup { ..calm_setup(), node_count, shares }.starting_support()
}

test support_for {
  10, [1, 1]            => [5, 5]
  11, [1, 1]            => [5, 6]
  10, [70, 30]          => [7, 3]
  10, [1, 2, 0]         => [3, 7, 0]
  10, [2, 1]            => [6, 4]  // A running total is rounded down, even from two thirds.
  5, [1, 1, 1, 1, 1, 1] => [0, 1, 1, 1, 1, 1]
}
