import ./node { Rules }
import ./outcome { outcome_of }
import ./setup { calm_setup }

// The runs have seeds 1, 2 and so on.
pub fn summary_of(runs: [Str]) -> Summary {
  summarize(List.filled_by(runs.size, index => Outcome {
    ..outcome_of(runs[index]),
    seed: index + 1,
  }))
}

test "a summary counts a run that stalls and disagrees as both" {
  expect summary_of(["111", "1-1", "201", "1-0"]) == Summary {
    agreed_count: 1,
    stalled_seeds: [2, 4],
    disagreements: [
      Disagreement { seed: 3, camp_sizes: [(0, 1), (1, 1), (2, 1)] },
      Disagreement { seed: 4, camp_sizes: [(0, 1), (1, 1)] },
    ],
    misled_seeds: [],
    honest_count: 12,
    undecided_count: 2,
    mistaken_count: 3,
    decision_times: [1s, 2s, 3s, 1s, 3s, 1s, 2s, 3s, 1s, 3s],
  }
}

test "a summary has the decision times of every run" {
  summary = summary_of(List.filled_by(200, index => if index < 199 { "1--" } else { "-11" }))
  expect summary.decision_times == List.filled(199, 1s) + [2s, 3s]
}

test "a study lists just the seeds whose own runs disagree" {
  setup = Setup { ..calm_setup(), liar_count: 4, tactic: :flatter, shares: [1, 1] }
  expected = List.filled_by(40, index => 100 + index).filter(seed => {
    decided = simulation.run(setup, seed).fates.filter_map(fate => fate.decision?.proposal)
    decided.has(0) and decided.has(1)
  })

  expect 0 < expected.size < 40
  expect run(setup, 100, 40).disagreements.map(found => found.seed) == expected
}

// The counts lie on both sides of where the work might be split into batches or among threads.
test "a study sums up every run that was asked for" {
  run_count = each(1, 65, 100, 4097)
  setup = Setup {
    ..calm_setup(),
    node_count: 2,
    rules: Rules { sample_size: 1, quorum: 1, streak_to_decide: 1 },
    time_limit: 1ms,
  }

  summary = run(setup, 7, run_count)
  expect summary.stalled_seeds == List.filled_by(run_count, index => 7 + index)
  expect summary.honest_count == 2 * run_count and summary.undecided_count == 2 * run_count
}
