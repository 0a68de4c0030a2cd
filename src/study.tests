import ./outcome { outcome_of }
import ./simulation { calm_setup }

// The runs have seeds 1, 2 and so on.
pub fn summary_of(runs: [Str]) -> Summary {
  summarize(List.filled_by(runs.size, index => Outcome {
    ..outcome_of(runs[index]),
    seed: index + 1,
  }))
}

test "a summary counts a run that stalls and disagrees as both" {
  expect summary_of(["111", "1-1", "201", "1-0"]) == Summary {
    agreed_count: 1,
    stalled_seeds: [2, 4],
    disagreements: [
      Disagreement { seed: 3, camp_sizes: [(0, 1), (1, 1), (2, 1)] },
      Disagreement { seed: 4, camp_sizes: [(0, 1), (1, 1)] },
    ],
    honest_count: 12,
    undecided_count: 2,
    mistaken_count: 3,
    decision_times: [1s, 2s, 3s, 1s, 3s, 1s, 2s, 3s, 1s, 3s],
  }
}

test "a study lists just the seeds whose own runs disagree" {
  setup = Setup { ..calm_setup(), liar_count: 4, tactic: :flatter, shares: [1, 1] }
  expected = List.filled_by(40, index => 100 + index).filter(seed => {
    decided = simulation.run(setup, seed).fates.filter_map(fate => fate.decision?.proposal)
    decided.has(0) and decided.has(1)
  })

  expect 0 < expected.size < 40
  expect run(setup, 100, 40).disagreements.map(found => found.seed) == expected
}
