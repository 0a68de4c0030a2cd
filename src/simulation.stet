// One seeded run: honest nodes and liars, on a simulated network.
import random { Rng }
import ./belief { Belief }
import ./liars { Liars, Query, Support, follows_tactic }
import ./network { Network }
import ./node { Node }
import ./outcome { AnswerCounts, Decision, Fate, Outcome }
import ./poll { Answer, NodeId, Poll, Proposal }
import ./sampling
import ./setup { Setup }

pub type Event =
  | query(Query)
  | answer(asker: NodeId, Answer)
  | timeout(asker: NodeId, poll_number: Int)
  | restart(NodeId)

// What one step of a run came to.
pub type Progress = poll_ended(asker: NodeId, Poll) | no_poll_ended | run_over

pub type Participant {
  pub readonly node: Node,
  started_with: Proposal,
  pub readonly last_poll_ended: Duration = 0s,
}

pub fn Participant.fate(self) -> Fate {
  claim result.decision?.proposal == @node.belief.decision and result.started_with == @started_with

  decision = @node.belief.decision.map(proposal => Decision { proposal, time: @last_poll_ended })
  Fate { started_with: @started_with, polls_started: @node.polls_started, decision }
}

// Other modules can step a run and look at it, but can't change it in any other way.
pub type Simulation {
  pub readonly setup: Setup,
  pub readonly honest: List<Participant>,
  liars: Liars,
  pub readonly network: Network<Event>,
  sampling_rng: Rng,
  pub readonly support: Support,
  undecided_count: Int,
  answers: AnswerCounts = AnswerCounts {},
}
  // Every part runs with the settings that were asked for.
  claim every method { identical(@setup, old @setup) }
  claim @honest.size == @setup.honest_count()
  claim @liars.tactic == @setup.tactic and @liars.quorum == @setup.rules.quorum
  claim identical(@network.conditions, @setup.conditions)
  claim every participant in @honest { participant.node.rules == @setup.rules }

  // Nodes only prefer the proposals that were set, and remember which they started with.
  claim @support.size == @setup.shares.size
  claim every participant in @honest { participant.node.belief.preference < @support.size }
  claim every participant in @honest { participant.started_with < @support.size }
  claim every proposal, count in @setup.starting_support() {
    count == @honest.count(participant => participant.started_with == proposal)
  }

  // The running totals are never stale. Liars steer by the first, and the second ends the run.
  claim every proposal, count in @support {
    count == @honest.count(participant => participant.node.belief.preference == proposal)
  }
  claim @undecided_count == @honest.count(participant => participant.node.belief.decision is none)

  // Nothing touches a node that has decided, not even a restart, so its decision stands.
  claim every method {
    @honest.size == old @honest.size and every id, before in old @honest {
      before.node.belief.decision is none or identical(@honest[id], before)
    }
  }

// Runs until every honest node has decided, or the time limit has passed.
pub fn run(setup: Setup, seed: Int) -> Outcome uses nothing {
  claim result.seed == seed and result.fates.size == setup.honest_count()

  // The outcome's starts are those that the `started` column counts.
  claim every proposal, count in setup.starting_support() {
    count == result.fates.count(fate => fate.started_with == proposal)
  }

  // A study leaves out its list of misled runs on the strength of this.
  claim if result.is_misled() { setup.can_be_misled() } by {
    spec starts = setup.starting_support()
    prove every proposal, count in starts { count == 0 or result.has_starter(proposal) }
    prove if not starts.has(0) {
      every fate in result.fates {
        if fate.decision is some(decision) { result.has_starter(decision.proposal) }
      }
    }
  }

  // The outcome is read once the run is over, and isn't changed afterward.
  claim before Simulation.outcome(_, _) { last Simulation.step returned :run_over }
  claim last Simulation.outcome returned outcome and identical(result, outcome)

  // An answer reaches a node in no other way.
  claim never uses Node.receive except [Simulation.deliver_answer]

  // A node loses its confidence in no other way.
  claim never uses Belief.forget except [Simulation.restart_node]

  // Only a poll's timer and a restart are spared the network's loss and delays.
  claim never uses Network.schedule except [Simulation.start_poll, Simulation.schedule_restarts]

  var simulation = Simulation.new(setup, seed)
  while simulation.step() is not :run_over {}

  simulation.outcome(seed)
}

pub fn Simulation.outcome(self, seed: Int) -> Outcome {
  claim result.fates.size == @honest.size and every id, participant in @honest {
    result.fates[id].decision?.proposal == participant.node.belief.decision
      and result.fates[id].started_with == participant.started_with
  }

  claim every fate in result.fates {
    if fate.decision is some(decision) { decision.proposal < @setup.shares.size }
  }

  // Each poll that was started has either ended or is still open.
  claim result.fates.sum(fate => fate.polls_started)
    == @ended_count() + @honest.count(participant => participant.node.open_poll is not none)

  fates = @honest.map(participant => participant.fate())
  Outcome { seed, fates, traffic: @network.traffic, answers: @answers }
}

// Every honest node starts its first poll at time zero.
pub fn Simulation.new(setup: Setup, seed: Int) -> Simulation {
  claim identical(result.setup, setup)
  claim every participant in result.honest { participant.node.belief.history.size == 0 }

  support = setup.starting_support()
  var honest = List<Participant>()
  for proposal, count in support {
    invariant honest.size == support[..proposal].sum()
    invariant every participant in honest {
      participant.node.rules == setup.rules
        and participant.node.belief.decision is none
        and participant.node.belief.history.size == 0
        and participant.node.belief.preference < proposal
        and participant.started_with == participant.node.belief.preference
    }

    invariant every earlier in 0..proposal {
      support[earlier] == honest.count(participant => participant.node.belief.preference == earlier)
    }

    honest.grow_by(count, Participant {
      node: Node.new(setup.rules, proposal),
      started_with: proposal,
    })
  }

  var simulation = Simulation {
    setup,
    honest,
    liars: Liars { tactic: setup.tactic, quorum: setup.rules.quorum, rng: random.stream(seed, 0) },
    network: Network.new<Event>(setup.conditions, random.stream(seed, 1)),
    sampling_rng: random.stream(seed, 2),
    support,
    undecided_count: setup.honest_count(),
  }

  simulation.schedule_restarts()
  for id in 0..setup.honest_count() { simulation.start_poll(id) }
  simulation
}

// These are scheduled first of all, so that they come before anything else that's due with them.
fn Simulation.schedule_restarts(edit self) {
  claim Network<Event>.schedule.calls.size
    == if @setup.restart_time is none { 0 } else { @honest.size }
  claim before Network<Event>.schedule(_, wait, event) {
    event is :restart(_) and wait == old @setup.restart_time
  }

  time = @setup.restart_time else return
  for id in 0..@honest.size { @network.schedule(time, :restart(id)) }
}

// How many polls have had a result.
pub spec fn Simulation.ended_count(self) -> Int {
  @honest.sum(participant => participant.node.belief.history.size)
}

// Handles the next event, unless the run is over. It's inline so that `run` pays less for the polls
// that it doesn't look at.
pub inline fn Simulation.step(edit self) -> Progress {
  // A run isn't cut short, so a stall is never made up.
  claim before Network<Event>.next_event(_, deadline) { deadline == old @setup.time_limit }
  claim (result is not :run_over)
    == (old @undecided_count > 0
      and any Network<Event>.next_event returned next { next is not none })
  claim old @undecided_count == 0 or Network<Event>.next_event.calls.size == 1

  // Whatever arrives is handed on.
  claim after Network<Event>.next_event(_, _) returned next {
    match next {
      some(:query(query)) => Simulation.answer_query(query: query) called
      some(:answer(asker, answer)) => Simulation.deliver_answer(asker: asker, answer: answer) called
      some(:timeout(_, poll_number)) => Node.time_out(poll_number: poll_number) called
      some(:restart(id)) => Simulation.restart_node(id: id) called
      none => true
    }
  }

  // An answer reaches its asker just as it arrived, so an old one can't pass for a new one.
  claim before Simulation.deliver_answer(_, asker, answer) {
    last Network<Event>.next_event returned next and next == Event.answer(asker, answer)
  }

  // A node only restarts when its restart is due.
  claim before Simulation.restart_node(_, id) {
    last Network<Event>.next_event returned next and next == Event.restart(id)
  }

  // Each poll that ends is handed over, and nothing else changes what a node believes.
  claim @ended_count() == (old self).ended_count() + Int(result is :poll_ended(_, _))
  claim if result is :poll_ended(asker, poll) {
    asker < @honest.size
      and @honest[asker].node.has_just_ended(poll)
      and @honest[asker].node.belief.history[..poll.number - 1]
        == old @honest[asker].node.belief.history
      and @honest[asker].last_poll_ended == @network.now
  }

  claim every id, before in old @honest {
    (result is :poll_ended(asker, _) and asker == id)
      or (identical(@honest[id].node.belief, before.node.belief)
        and @honest[id].last_poll_ended == before.last_poll_ended)
  }

  if @undecided_count == 0 { return :run_over }
  event = @network.next_event(@setup.time_limit) else return :run_over
  match event {
    :query(query) => @answer_query(query)
    :answer(asker, answer) => {
      if @deliver_answer(asker, answer) is some(poll) { return :poll_ended(asker, poll) }
    }
    :timeout(asker, poll_number) => {
      if @time_out_poll(asker, poll_number) is some(poll) { return :poll_ended(asker, poll) }
    }
    :restart(id) => {
      if @restart_node(id) is some(poll) { return :poll_ended(id, poll) }
    }
  }

  :no_poll_ended
}

fn Simulation.start_poll(edit self, asker: NodeId) {
  // The poll has one timer, which is set for that same poll.
  claim Network<Event>.schedule.calls.size == 1
  claim before Network<Event>.schedule(_, wait, event) {
    event is :timeout(id, poll_number)
      and id == asker
      and poll_number == old @honest[asker].node.polls_started + 1
      and wait == old @setup.poll_timeout
  }

  // The sample is drawn from all of the other nodes, including the liars.
  claim before sampling.pick_peers(_, left_out, node_count, _) {
    left_out == asker and node_count == old @setup.node_count
  }

  claim last sampling.pick_peers returned sample
    and @honest[asker].node.open_poll is some(poll)
    and identical(poll.asked, sample)
    and not poll.asked.has(asker)

  // Each peer in the sample is sent one query, with what the asker prefers now.
  claim @honest[asker].node.open_poll is some(poll)
    and @network.sent
      == old @network.sent + poll.asked.keys().map(peer => {
        Event.query(Query {
          poll_number: poll.number,
          asker,
          peer,
          preference: @honest[asker].node.belief.preference,
        })
      })

  edit node = @honest[asker].node
  peers = sampling.pick_peers(edit @sampling_rng, asker, @setup.node_count, node.rules.sample_size)
  poll_number = node.start_poll(peers)
  @network.schedule(@setup.poll_timeout, :timeout(asker, poll_number))
  for peer in peers {
    @network.send(:query(Query { poll_number, asker, peer, preference: node.preference() }))
  }
}

fn Simulation.answer_query(edit self, query: Query) {
  // An honest peer answers once, with what it prefers now, and a liar follows the run's tactic.
  // Either way, each answer is sent over the network, where it can be lost.
  claim if @honest.get(query.peer) is some(peer) {
    @network.sent
      == old @network.sent + [:answer(query.asker, query.answer(peer.node.belief.preference))]
  } else {
    any lies: List<Answer> {
      follows_tactic(lies, @setup.tactic, @setup.rules.quorum, query, @support)
        and @network.sent == old @network.sent + lies.map(lie => Event.answer(query.asker, lie))
    }
  }

  // No answer reaches its asker by a shortcut.
  claim identical(@honest, old @honest)

  if @honest.get(query.peer) is some(peer) {
    @network.send(:answer(query.asker, query.answer(peer.node.preference())))
  } else {
    for lie in @liars.answers_to(query, @support) { @network.send(:answer(query.asker, lie)) }
  }
}

// Returns the asker's poll, if this answer ends it.
fn Simulation.deliver_answer(edit self, asker: NodeId, answer: Answer) -> Poll? {
  claim Node.receive called
  claim before Node.receive(node, received) {
    received == answer and identical(node, old @honest[asker].node)
  }

  (receipt, ended) = @update_node(asker, (edit node) => node.receive(answer))
  match receipt {
    :counted => @answers.counted += 1
    :stale => @answers.stale += 1
    :repeated => @answers.repeated += 1
    :unasked => panic("only a peer that was asked can answer, even if it lies")
  }

  ended
}

// Returns that poll, unless it had already ended.
fn Simulation.time_out_poll(edit self, asker: NodeId, poll_number: Int) -> Poll? {
  @update_node(asker, (edit node) => node.time_out(poll_number))
}

// Returns the poll that's cut off, unless the node has decided.
fn Simulation.restart_node(edit self, id: NodeId) -> Poll? {
  spec before = (old @honest)[id]
  claim if before.node.belief.decision is none {
    identical(result, before.node.open_poll)
      and @honest[id].node.belief.history == before.node.belief.history + [:failed]
      and @honest[id].node.belief.is_fresh(before.started_with)
      and @honest[id].node.open_poll?.number == before.node.polls_started + 1
  } else {
    identical(self, old self)
  }

  // A restart takes no time.
  claim @network.now == old @network.now

  started_with = @honest[id].started_with
  @update_node(id, (edit node) => node.restart(started_with))
}

// Passes an event to a node. If that ends its poll without a decision, the next starts at once.
fn Simulation.update_node<R: Owned>(edit self, id: NodeId, update: fn(edit Node) -> R) -> R {
  edit participant = @honest[id]
  was_polling = participant.node.open_poll is not none
  preference_before = participant.node.preference()
  reply = update(edit participant.node)
  if was_polling and participant.node.open_poll is none {
    participant.last_poll_ended = @network.now
    @support[preference_before] -= 1
    @support[participant.node.preference()] += 1
    if participant.node.needs_poll() { @start_poll(id) } else { @undecided_count -= 1 }
  }

  reply
}
