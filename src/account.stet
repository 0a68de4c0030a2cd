// The account of a run, poll by poll.
//
// The default step and nodes depend on how the run ends. So it's run once for its outcome, and then
// again to take notes, which needs far less memory than keeping every poll until the end.
import ./belief { Belief }
import ./outcome { Outcome }
import ./poll { Ending, NodeId, Poll, Proposal }
import ./simulation { Setup, Simulation }
import ./timeline { Timeline, default_step }

pub data PollEnd { time: Duration, ending: Ending }

// One of a node's polls, and what the node believed after it. The lists go by proposal.
pub data Entry {
  number: Int,
  end: PollEnd?,  // This is none if the poll is open.
  votes: List<Int>,
  missing: Int,
  from_liars: Int,
  streak: Int,
  preference: Proposal,
  confidence: List<Int>,
}

fn Entry.new(setup: Setup, poll: Poll, end: PollEnd?, belief: Belief) -> Entry {
  Entry {
    number: poll.number,
    end,
    votes: List.filled_by(setup.shares.size, proposal => poll.votes_for(proposal)),
    missing: poll.missing_count(),
    from_liars: poll.answers.count((peer, _) => peer >= setup.honest_count()),
    streak: belief.streak,
    preference: belief.preference,
    confidence: List.filled_by(setup.shares.size, proposal => belief.confidence(proposal)),
  }
}

pub data Account {
  outcome: Outcome,
  timeline: Timeline,
  open_count: Int,  // The polls that hadn't ended when the run did.
  followed: Map<NodeId, List<Entry>>,
}

pub fn of_run(setup: Setup, seed: Int, step: Duration?, nodes: Set<NodeId>?) -> Account
    uses nothing {
  claim identical(result.outcome, simulation.run(setup, seed))

  outcome = simulation.run(setup, seed)
  end = end_of(outcome, setup.time_limit)
  replay(setup, seed, step else default_step(end), end, nodes else default_nodes(outcome))
}

// The lowest id that decided each proposal, and the lowest that's undecided.
fn default_nodes(outcome: Outcome) -> Set<NodeId> {
  var nodes = Set<NodeId>(), seen = Set<Proposal?>()
  for id, fate in outcome.fates {
    if seen.add(fate.decision?.proposal) { nodes.add(id) }
  }

  nodes
}

fn end_of(outcome: Outcome, time_limit: Duration) -> Duration {
  if outcome.has_stalled() { return time_limit }
  outcome.decision_times().max() else panic("every run has an honest node")
}

fn replay(setup: Setup, seed: Int, step: Duration, end: Duration, nodes: Set<NodeId>) -> Account {
  // Taking notes doesn't change the run, whatever is followed and whatever the step.
  claim identical(result.outcome, simulation.run(setup, seed))

  var run = Simulation.new(setup, seed)
  var timeline = Timeline.new(step, end, run.support)
  var followed = Map<NodeId, List<Entry>>()
  for id in nodes { followed[id] = [] }

  spec var steps = 0
  loop {
    invariant steps >= 0 and identical(run, simulation.run.given(setup, seed).after(steps).simulation)

    match run.step() {
      :poll_ended(asker, poll) => {
        belief = run.honest[asker].node.belief
        ended = PollEnd { time: run.network.now, ending: poll.ending(setup.rules.quorum) }
        timeline.add_poll(ended.time, ended.ending, run.support, belief.decision)
        if edit followed.get(asker) is some(entries) {
          entries.push(Entry.new(setup, poll, ended, belief))
        }
      }
      :no_poll_ended => {}
      :run_over => break
    }

    spec steps += 1
  }

  for id in nodes {
    node = run.honest[id].node
    if node.open_poll is some(poll) { followed[id].push(Entry.new(setup, poll, none, node.belief)) }
  }

  timeline.extend_to(end)
  open_count = run.honest.count(participant => participant.node.open_poll is not none)
  Account { outcome: run.outcome(seed), timeline, open_count, followed }
}
