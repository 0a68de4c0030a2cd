// Runs one setup with many seeds, and sums up what happened.
import parallel
import ./count { Count }
import ./outcome { Outcome }
import ./poll { Proposal }
import ./setup { Setup }
import ./simulation

// A run whose honest nodes disagreed, and how many of them decided each proposal.
pub data Disagreement { seed: Int, camp_sizes: List<(Proposal, Int)> }

// It has the run's seed, and each proposal that was decided, with the true number of its nodes.
pub spec fn Disagreement.is_true_of(self, outcome: Outcome) -> Bool {
  @seed == outcome.seed
    and outcome.has_disagreement()
    and every (proposal, size) in @camp_sizes { size > 0 and size == outcome.camp_size(proposal) }
    and every proposal: Proposal {
      outcome.camp_size(proposal) == 0 or any camp in @camp_sizes { camp.0 == proposal }
    }
}

pub data Summary {
  agreed_count: Int,
  stalled_seeds: List<Int>,
  disagreements: List<Disagreement>,
  misled_seeds: List<Int>,
  honest_count: Int,  // This and the next two count nodes, over all of the runs.
  undecided_count: Int,
  mistaken_count: Int,
  decision_times: List<Duration>,
}

pub fn run(setup: Setup, first_seed: Int, run_count: Count) -> Summary {
  // Each seed that was asked for is run once, and all of those runs are summed up.
  claim identical(
    result,
    summarize(List.filled_by(run_count, index => simulation.run(setup, first_seed + index))),
  )

  // No seed's disagreement is missed.
  claim every index in 0..run_count {
    if simulation.run(setup, first_seed + index).has_disagreement() {
      any found in result.disagreements {
        found.is_true_of(simulation.run(setup, first_seed + index))
      }
    }
  }

  // Whatever is listed happens again when its seed is run alone.
  claim every found in result.disagreements {
    first_seed <= found.seed < first_seed + run_count
      and found.is_true_of(simulation.run(setup, found.seed))
  }

  // The misled seeds are just those that are misled when they're run alone.
  claim every index in 0..run_count {
    result.misled_seeds.has(first_seed + index)
      == simulation.run(setup, first_seed + index).is_misled()
  }

  claim every seed in result.misled_seeds { first_seed <= seed < first_seed + run_count }

  // None is hidden by a report that has no list for them.
  claim setup.can_be_misled() or result.misled_seeds.is_empty()

  summarize(parallel.filled_by(run_count, index => simulation.run(setup, first_seed + index)))
}

pub fn summarize(outcomes: [Outcome]) -> Summary {
  // Every disagreement is listed, and none is made up.
  claim result.disagreements.map(found => found.seed)
    == outcomes.filter(outcome => outcome.has_disagreement()).map(outcome => outcome.seed)
  claim every outcome in outcomes {
    if outcome.has_disagreement() {
      any found in result.disagreements { found.is_true_of(outcome) }
    }
  }

  claim every found in result.disagreements {
    any outcome in outcomes { found.is_true_of(outcome) }
  }

  // The same goes for stalls, and for misled runs.
  claim result.stalled_seeds
    == outcomes.filter(outcome => outcome.has_stalled()).map(outcome => outcome.seed)
  claim result.misled_seeds
    == outcomes.filter(outcome => outcome.is_misled()).map(outcome => outcome.seed)
  claim result.agreed_count == outcomes.count(outcome => outcome.has_agreed())

  // Each run is counted somewhere.
  claim result.agreed_count + result.stalled_seeds.size + result.disagreements.size >= outcomes.size

  // The statistics cover every honest node of every run.
  claim result.honest_count == outcomes.sum(outcome => outcome.fates.size)
  claim result.decision_times == outcomes.flat_map(outcome => outcome.decision_times())
  claim result.undecided_count
    == outcomes.sum(outcome => outcome.fates.count(fate => fate.decision is none))
  claim result.mistaken_count == outcomes.sum(outcome => outcome.mistaken_count())

  // However many nodes the liars win over, that never makes a study look better than it was.
  claim result.mistaken_count >= outcomes.sum(outcome => outcome.misled_count())

  disagreements = outcomes.filter(outcome => outcome.has_disagreement()).map(disagreement_in)
  Summary {
    agreed_count: outcomes.count(outcome => outcome.has_agreed()),
    stalled_seeds: outcomes.filter(outcome => outcome.has_stalled()).map(outcome => outcome.seed),
    disagreements,
    misled_seeds: outcomes.filter(outcome => outcome.is_misled()).map(outcome => outcome.seed),
    honest_count: outcomes.sum(outcome => outcome.fates.size),
    undecided_count: outcomes.sum(outcome => outcome.undecided().size),
    mistaken_count: outcomes.sum(outcome => outcome.mistaken_count()),
    decision_times: outcomes.flat_map(outcome => outcome.decision_times()),
  }
}

fn disagreement_in(outcome: Outcome) -> Disagreement {
  claim result.seed == outcome.seed
  claim if outcome.has_disagreement() { result.is_true_of(outcome) }

  camp_sizes = outcome.camps().map((proposal, members) => (proposal, Int(members.size)))
  Disagreement { seed: outcome.seed, camp_sizes: camp_sizes.sorted() }
}
