// The report on a single run.
import unicode
import ./outcome { Outcome }
import ./poll { NodeId, Proposal }
import ./setup { Setup }
import ./wording { id_ranges, proposal_name, time_quantiles }

pub fn describe(setup: Setup, outcome: Outcome) -> Text {
  claim result.starts_with(heading(setup, outcome.seed) + "\n" + verdict(outcome))

  [
    heading(setup, outcome.seed),
    verdict(outcome),
    proposal_table(setup, outcome),
    measurements(outcome),
  ].join("\n")
}

fn heading(setup: Setup, seed: Int) -> Text {
  honest = setup.honest_count().with_noun("honest node", "honest nodes")
  liars = setup.liar_count.with_noun("liar", "liars")
  tactic = if setup.liar_count > 0 { " ({setup.tactic.name})" } else { "" }
  rules = setup.rules
  "Seed {seed}: {honest} and {liars}{tactic}. "
    + "Sample {rules.sample_size}, quorum {rules.quorum}, streak {rules.streak_to_decide}.\n"
}

// A run can disagree, stall and be misled, all at once. Each finding names all of its nodes.
pub fn verdict(outcome: Outcome) -> Text {
  claim result.starts_with("AGREED") == outcome.has_agreed()
  claim result.starts_with("DISAGREED") == outcome.has_disagreement()

  // No camp is left out, however many there are.
  claim if outcome.has_disagreement() {
    every proposal, members in outcome.camps() { result.contains(camp_line(proposal, members)) }
  }

  claim result.ends_with(misled_finding(outcome))
  claim if outcome.has_stalled() {
    result.ends_with("  undecided: {id_ranges(outcome.undecided())}\n" + misled_finding(outcome))
  }

  var text = ""
  if outcome.has_agreed() {
    text.add("AGREED: every honest node decided the same proposal.\n")
  }

  if outcome.has_disagreement() {
    text.add("DISAGREED: honest nodes decided different proposals.\n")
    text.add(camp_lines(outcome.camps()))
  }

  if outcome.has_stalled() {
    text.add("STALLED: not every honest node decided within the time limit.\n")
    text.add("  undecided: {id_ranges(outcome.undecided())}\n")
  }

  text + misled_finding(outcome)
}

fn misled_finding(outcome: Outcome) -> Text {
  claim if outcome.is_misled() { result.starts_with("MISLED") } else { result.is_empty() }
  claim every proposal, members in outcome.misled_camps() {
    result.contains(camp_line(proposal, members))
  }

  if not outcome.is_misled() { return "" }
  "MISLED: honest nodes decided a proposal that no honest node started with.\n"
    + camp_lines(outcome.misled_camps())
}

fn camp_lines(camps: Map<Proposal, List<NodeId>>) -> Text {
  claim every proposal, members in camps { result.contains(camp_line(proposal, members)) }

  camps.keys().sorted().map(proposal => camp_line(proposal, camps[proposal])).join("")
}

fn camp_line(proposal: Proposal, members: [NodeId]) -> Text {
  claim result.contains("decided {proposal_name(proposal)}: {id_ranges(members)}\n")

  "  decided {proposal_name(proposal)}: {id_ranges(members)}\n"
}

fn proposal_table(setup: Setup, outcome: Outcome) -> Text {
  camps = outcome.camps()
  var rows: List<List<Text>> = [["proposal", "started", "decided"]]
  for proposal, started in setup.starting_support() {
    rows.push([proposal_name(proposal), "{started}", "{camps.get(proposal)?.size else 0}"])
  }

  if outcome.has_stalled() { rows.push(["none", "", "{outcome.undecided().size}"]) }
  unicode.format_table(rows, [:left, :right, :right])
}

fn measurements(outcome: Outcome) -> Text {
  times = if time_quantiles(outcome.decision_times(), [0.0, 0.5, 0.9, 1.0]) is some(at) {
    "first {at[0]}, median {at[1]}, 90% {at[2]}, last {at[3]}"
  } else {
    "none"
  }

  polls = outcome.fates.sum(fate => fate.polls_started)
  traffic = outcome.traffic
  answers = outcome.answers
  """
    Decisions: {times}
    Polls:     {polls} started, {(F64(polls) / F64(outcome.fates.size)).to_fixed(1)} per honest node
    Messages:  {traffic.sent} sent, {traffic.lost} lost, {traffic.duplicated} duplicated
    Answers:   {answers.counted} counted, {answers.stale} too late, {answers.repeated} repeated

    """
}
