// Runs one setup with many seeds, and sums up what happened.
import parallel
import ./belief { Count }
import ./outcome { Outcome }
import ./poll { Proposal }
import ./simulation { Setup }

// A run whose honest nodes disagreed, and how many of them decided each proposal.
pub data Disagreement { seed: Int, camp_sizes: List<(Proposal, Int)> }

pub data Summary {
  agreed_count: Int,
  stalled_seeds: List<Int>,
  disagreements: List<Disagreement>,
  honest_count: Int,  // This and the next two count nodes, over all of the runs.
  undecided_count: Int,
  mistaken_count: Int,  // They decided against the largest camp of their run.
  decision_times: List<Duration>,
}

pub fn run(setup: Setup, first_seed: Int, run_count: Count) -> Summary {
  summarize(parallel.filled_by(run_count, index => simulation.run(setup, first_seed + index)))
}

pub fn summarize(outcomes: [Outcome]) -> Summary {
  // Every disagreement is listed, and none is made up.
  claim result.disagreements.map(found => found.seed)
    == outcomes.filter(outcome => outcome.has_disagreement()).map(outcome => outcome.seed)

  disagreements = outcomes.filter(outcome => outcome.has_disagreement()).map(disagreement_in)
  Summary {
    agreed_count: outcomes.count(outcome => outcome.has_agreed()),
    stalled_seeds: outcomes.filter(outcome => outcome.has_stalled()).map(outcome => outcome.seed),
    disagreements,
    honest_count: outcomes.sum(outcome => outcome.fates.size),
    undecided_count: outcomes.sum(outcome => outcome.undecided().size),
    mistaken_count: disagreements.sum(found => found.mistaken_count()),
    decision_times: outcomes.flat_map(outcome => outcome.decision_times()),
  }
}

fn disagreement_in(outcome: Outcome) -> Disagreement {
  claim result.seed == outcome.seed

  camp_sizes = outcome.camps().map((proposal, members) => (proposal, Int(members.size)))
  Disagreement { seed: outcome.seed, camp_sizes: camp_sizes.sorted() }
}

fn Disagreement.mistaken_count(self) -> Int {
  sizes = @camp_sizes.map(camp => camp.1)
  sizes.sum() - (sizes.max() else panic("a disagreement has at least two camps"))
}
