// The account of a run, poll by poll.
//
// The default step and nodes depend on how the run ends. So it's run once for its outcome, and then
// again to take notes, which needs far less memory than keeping every poll until the end.
import ./belief { Belief }
import ./outcome { Fate, Outcome }
import ./poll { Ending, NodeId, Poll, PollResult, Proposal }
import ./setup { Setup }
import ./simulation { Participant, Simulation }
import ./timeline { Timeline, default_step }

// When a poll ended, and how.
pub data TimedEnding { time: Duration, ending: Ending }

// One of a node's polls, and what the node believed after it. The lists go by proposal.
pub data Entry {
  number: Int,
  end: TimedEnding?,  // This is none if the poll is open.
  votes: List<Int>,
  missing: Int,
  from_liars: Int,
  streak: Int,
  preference: Proposal,
  confidence: List<Int>,
}

fn Entry.new(setup: Setup, poll: Poll, end: TimedEnding?, belief: Belief) -> Entry {
  claim result.number == poll.number and result.end == end
  claim result.votes.size == setup.shares.size
    and every proposal, votes in result.votes { votes == poll.backers(proposal) }

  Entry {
    number: poll.number,
    end,
    votes: List.filled_by(setup.shares.size, proposal => poll.votes_for(proposal)),
    missing: poll.missing_count(),
    from_liars: poll.answers.count((peer, _) => peer >= setup.honest_count()),
    streak: belief.streak,
    preference: belief.preference,
    confidence: List.filled_by(setup.shares.size, proposal => belief.confidence(proposal)),
  }
}

spec fn Entry.shows(self, poll: PollResult) -> Bool {
  @end is some(end) and end.ending.matches(poll)
}

// There's an entry for each poll that the node has finished, with its result, and no other.
spec fn is_up_to_date(entries: [Entry], participant: Participant) -> Bool {
  belief = participant.node.belief
  entries.size == belief.history.size
    and every at, entry in entries { entry.number == at + 1 and entry.shows(belief.history[at]) }
    and if entries.last() is some(latest) {
      latest.end?.time == participant.last_poll_ended and latest.preference == belief.preference
    }
}

// There's an entry for each poll that the node started, and any decision follows from the last
// ones.
pub spec fn leads_to(entries: [Entry], fate: Fate, streak_to_decide: Int) -> Bool {
  entries.size == fate.polls_started
    and every at, entry in entries { entry.number == at + 1 }
    and if fate.decision is some(decision) {
      entries.size >= streak_to_decide
        and every at, entry in entries {
          at < entries.size - streak_to_decide or entry.shows(:won(decision.proposal))
        }
        and entries.last() is some(latest)
        and latest.end?.time == decision.time
        and latest.preference == decision.proposal
    }
}

pub data Account {
  outcome: Outcome,
  timeline: Timeline,
  open_count: Int,  // The polls that hadn't ended when the run did.
  followed: Map<NodeId, List<Entry>>,
}

pub spec fn Account.counts_every_poll(self) -> Bool {
  @timeline.poll_count() + @open_count == @outcome.fates.sum(fate => fate.polls_started)
}

pub spec fn Account.explains_decisions(self, streak_to_decide: Int) -> Bool {
  every id, entries in @followed {
    id < @outcome.fates.size and leads_to(entries, @outcome.fates[id], streak_to_decide)
  }
}

pub fn of_run(setup: Setup, seed: Int, step: Duration?, nodes: Set<NodeId>?) -> Account
    uses nothing {
  claim identical(result.outcome, simulation.run(setup, seed))
  claim result.counts_every_poll() and result.explains_decisions(setup.rules.streak_to_decide)
  claim if nodes is some(chosen) {
    every id: NodeId { result.followed.has(id) == chosen.has(id) }
  }

  outcome = simulation.run(setup, seed)
  end = end_of(outcome, setup.time_limit)
  replay(setup, seed, step else default_step(end), end, nodes else default_nodes(outcome))
}

// The lowest id that decided each proposal, and the lowest that's undecided.
fn default_nodes(outcome: Outcome) -> Set<NodeId> {
  var nodes = Set<NodeId>(), seen = Set<Proposal?>()
  for id, fate in outcome.fates {
    if seen.add(fate.decision?.proposal) { nodes.add(id) }
  }

  nodes
}

fn end_of(outcome: Outcome, time_limit: Duration) -> Duration {
  if outcome.has_stalled() { return time_limit }
  outcome.decision_times().max() else panic("every run has an honest node")
}

fn replay(setup: Setup, seed: Int, step: Duration, end: Duration, nodes: Set<NodeId>) -> Account {
  require nodes.all(id => id < setup.honest_count())

  // Taking notes doesn't change the run, whatever is followed and whatever the step.
  claim identical(result.outcome, simulation.run(setup, seed))
  claim result.counts_every_poll() and result.explains_decisions(setup.rules.streak_to_decide)
  claim every id: NodeId { result.followed.has(id) == nodes.has(id) }

  var run = Simulation.new(setup, seed)
  var timeline = Timeline.new(step, end, run.support)
  var followed = Map<NodeId, List<Entry>>()
  for id in nodes { followed[id] = [] }

  spec var steps = 0
  loop {
    invariant steps >= 0
      and identical(run, simulation.run.given(setup, seed).after(steps).simulation)
    invariant timeline.poll_count() == run.ended_count()
    invariant every id: NodeId { followed.has(id) == nodes.has(id) }
    invariant every id, entries in followed {
      id < run.honest.size and is_up_to_date(entries, run.honest[id])
    }

    match run.step() {
      :poll_ended(asker, poll) => {
        belief = run.honest[asker].node.belief
        ended = TimedEnding { time: run.network.now, ending: poll.ending(setup.rules.quorum) }

        // The node recorded its PollResult as the answers came, and the Ending is worked out afresh
        // from the votes. They match, since only the winner has a quorum. That's what lets the new
        // entry stand for the node's own poll, as is_up_to_date needs.
        prove belief.history.last() is some(latest)
          and (if latest is :won(winner) { poll.backers(winner) >= setup.rules.quorum })
          and ended.ending.matches(latest)

        timeline.add_poll(ended.time, ended.ending, run.support, belief.decision)
        if edit followed.get(asker) is some(entries) {
          entries.push(Entry.new(setup, poll, ended, belief))
        }
      }
      :no_poll_ended => {}
      :run_over => break
    }

    spec steps += 1
  }

  for id, edit entries in followed { add_open_poll(edit entries, setup, run.honest[id]) }
  timeline.extend_to(end)
  open_count = run.honest.count(participant => participant.node.open_poll is not none)
  Account { outcome: run.outcome(seed), timeline, open_count, followed }
}

fn add_open_poll(edit entries: List<Entry>, setup: Setup, participant: Participant) {
  proved require is_up_to_date(entries, participant)
  claim leads_to(entries, participant.fate(), participant.node.rules.streak_to_decide)

  node = participant.node
  if node.open_poll is some(poll) { entries.push(Entry.new(setup, poll, none, node.belief)) }
}
