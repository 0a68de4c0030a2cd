// A slow, plain version of a whole run, written from SPEC.md and NOTES.md. It draws the same random
// numbers as the simulation, so the two have to have exactly the same outcome. Apart from the
// starting shares and the choice of peers, it shares no logic with the code that it checks.
import random { Rng }
import ./network { Traffic }
import ./outcome { AnswerCounts, Decision, Fate, Outcome }
import ./sampling
import ./setup { Setup }

type Kind = query | answer | timeout
data Event { kind: Kind, asker: Size, poll: Int, peer: Size = 0, proposal: Size = 0 }

// A poll that has ended, or that was open when the run did.
pub data LoggedPoll {
  asker: Size,
  ended: Duration?,
  timed_out: Bool,
  votes: List<(Size, Size)>,
  winners: List<Size?>,  // This and the rest are the asker's, after the poll.
  preference: Size,
  has_decided: Bool,
}

data ModelNode {
  started_with: Size,
  preference: Size,
  winners: List<Size?> = [],       // Each finished poll's winner, if it's remembered.
  votes: List<(Size, Size)> = [],  // The peers and proposals that the open poll has counted.
  decision: Decision? = none,
}

fn ModelNode.open_poll(self) -> Int? {
  if @decision is none { @winners.size + 1 } else { none }
}

fn ModelNode.confidence(self, proposal: Size) -> Int { @winners.count(won => won == proposal) }

data Model {
  setup: Setup,
  nodes: List<ModelNode>,
  liar_rng: Rng,
  network_rng: Rng,
  sampling_rng: Rng,
  now: Duration = 0s,
  pending: List<(Duration, Event)> = [],  // These are in the order that they were scheduled.
  traffic: Traffic = Traffic {},
  answers: AnswerCounts = AnswerCounts {},
  log: List<LoggedPoll> = [],
}

pub fn plain_run(setup: Setup, seed: Int) -> Outcome { logged_run(setup, seed).0 }

pub fn logged_run(setup: Setup, seed: Int) -> (Outcome, List<LoggedPoll>) {
  var nodes = List<ModelNode>()
  for proposal, count in setup.starting_support() {
    for _ in 0..count {
      nodes.push(ModelNode { started_with: proposal, preference: proposal })
    }
  }

  var model = Model {
    setup,
    nodes,
    liar_rng: random.stream(seed, 0),
    network_rng: random.stream(seed, 1),
    sampling_rng: random.stream(seed, 2),
  }

  for asker in 0..nodes.size { model.poll(asker) }
  var restart_due = setup.restart_time
  while model.nodes.any(node => node.decision is none) {
    next =
      model.pending.find_min_by(scheduled => scheduled.0) else panic("an open poll has a timer")
    if restart_due is some(time) and time <= min(model.pending[next].0, setup.time_limit) {
      restart_due = none
      model.now = time
      model.restart()
      continue
    }

    (due, event) = model.pending.remove(next)
    if due > setup.time_limit { break }
    model.now = due
    model.handle(event)
  }

  fates = model.nodes.map(node => Fate {
    started_with: node.started_with,
    polls_started: node.open_poll() else node.winners.size,
    decision: node.decision,
  })

  for asker, fate in fates {
    if fate.decision is none { model.log_poll(asker, none, timed_out: false) }
  }

  (Outcome { seed, fates, traffic: model.traffic, answers: model.answers }, model.log)
}

fn Model.log_poll(edit self, asker: Size, ended: Duration?, timed_out: Bool) {
  node = @nodes[asker]
  @log.push(LoggedPoll {
    asker,
    ended,
    timed_out,
    votes: node.votes,
    winners: node.winners,
    preference: node.preference,
    has_decided: node.decision is not none,
  })
}

// Every query and every answer takes this path, whoever sends it.
fn Model.send(edit self, event: Event) {
  conditions = @setup.conditions
  @traffic.sent += 1
  if @network_rng.chance(conditions.loss / 100.0) {
    @traffic.lost += 1
    return
  }

  @deliver_later(event)
  if @network_rng.chance(conditions.duplication / 100.0) {
    @traffic.duplicated += 1
    @deliver_later(event)
  }
}

fn Model.deliver_later(edit self, event: Event) {
  conditions = @setup.conditions
  micros = @network_rng.between(conditions.min_delay.micros(), conditions.max_delay.micros())
  @pending.push((@now + micros * 1us, event))
}

fn Model.poll(edit self, asker: Size) {
  poll = @nodes[asker].winners.size + 1
  @pending.push((@now + @setup.poll_timeout, Event { kind: :timeout, asker, poll }))
  peers =
    sampling.pick_peers(edit @sampling_rng, asker, @setup.node_count, @setup.rules.sample_size)
  for peer in peers {
    @send(Event { kind: :query, asker, poll, peer, proposal: @nodes[asker].preference })
  }
}

fn Model.restart(edit self) {
  for id in 0..@nodes.size {
    edit node = @nodes[id]
    if node.decision is not none { continue }
    node.winners = List.filled<Size?>(node.winners.size, none)
    node.preference = node.started_with
    @end_poll(id, none, timed_out: true)
  }
}

fn Model.handle(edit self, event: Event) {
  match event.kind {
    :query => @reply(event)
    :answer => @count(event)
    :timeout => if @nodes[event.asker].open_poll() == event.poll {
      @end_poll(event.asker, none, timed_out: true)
    }
  }
}

fn Model.reply(edit self, query: Event) {
  reply = Event { ..query, kind: :answer }
  if query.peer < @nodes.size {
    @send(Event { ..reply, proposal: @nodes[query.peer].preference })
    return
  }

  last = @setup.shares.size - 1
  match @setup.tactic {
    :silent => {}
    :random => @send(Event { ..reply, proposal: @liar_rng.below(last + 1) })
    :stubborn => @send(Event { ..reply, proposal: last })
    :stuff => {
      for _ in 0..@setup.rules.quorum { @send(Event { ..reply, proposal: last }) }
      @send(Event { ..reply, proposal: last, poll: query.poll - 1 })
    }
    :flatter => @send(reply)
    :balance => @send(Event { ..reply, proposal: @second_place() })
  }
}

// The proposal that just one other is ahead of. In a tie, the earlier one is ahead.
fn Model.second_place(self) -> Size {
  support = List.filled_by(@setup.shares.size, proposal => {
    @nodes.count(node => node.preference == proposal)
  })

  for proposal, own in support {
    ahead = support.count(other => other > own) + support[..proposal].count(other => other == own)
    if ahead == 1 { return proposal }
  }

  panic("there are at least two proposals")
}

fn Model.count(edit self, answer: Event) {
  edit node = @nodes[answer.asker]
  if node.open_poll() != answer.poll {
    @answers.stale += 1
  } else if node.votes.any(vote => vote.0 == answer.peer) {
    @answers.repeated += 1
  } else {
    @answers.counted += 1
    node.votes.push((answer.peer, answer.proposal))
    if node.votes.count(vote => vote.1 == answer.proposal) == @setup.rules.quorum {
      @end_poll(answer.asker, answer.proposal)
    } else if node.votes.size == @setup.rules.sample_size {
      @end_poll(answer.asker, none)
    }
  }
}

fn Model.end_poll(edit self, asker: Size, winner: Size?, timed_out: Bool = false) {
  edit node = @nodes[asker]
  node.winners.push(winner)
  if winner is some(proposal) {
    if node.confidence(proposal) > node.confidence(node.preference) { node.preference = proposal }

    streak = @setup.rules.streak_to_decide
    if node.winners.last_items(streak).count(won => won == proposal) == streak {
      node.preference = proposal
      node.decision = Decision { proposal, time: @now }
    }
  }

  @log_poll(asker, @now, timed_out)
  @nodes[asker].votes = []
  if @nodes[asker].decision is none { @poll(asker) }
}
