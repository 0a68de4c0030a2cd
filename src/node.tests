import random

const small_rules = Rules { sample_size: 3, quorum: 2, streak_to_decide: 2 }

fn Node.ask(edit self) { _ = @start_poll(Set.of([1, 2, 3])) }

fn Node.hear(edit self, poll_number: Int, peer: NodeId, proposal: Proposal) -> ignorable Receipt {
  @receive(Answer { poll_number, peer, proposal }).0
}

// A node that started with proposal 0, has seen 1 win its first poll, and has opened its second.
fn one_win_from_deciding() -> Node {
  var node = Node.new(small_rules, 0)
  node.ask()
  node.hear(1, 1, 1)
  node.hear(1, 2, 1)
  node.ask()
  node
}

test "a node decides on its second win in a row, and then stops polling" {
  var node = one_win_from_deciding()
  node.hear(2, 1, 1)
  expect node.belief.decision is none
  node.hear(2, 3, 1)
  expect node.belief.decision == 1 and not node.needs_poll()
}

test "one peer can't make a quorum by repeating itself" {
  var node = one_win_from_deciding()
  expect node.hear(2, 1, 1) == :counted
  expect node.hear(2, 1, 1) == :repeated
  expect node.belief.decision is none
}

test "a late answer doesn't count in the next poll" {
  var node = one_win_from_deciding()
  expect node.hear(1, 3, 1) == :stale
  expect node.hear(2, 1, 1) == :counted
  expect node.belief.decision is none
}

test "a poll with no quorum resets the streak" {
  var node = one_win_from_deciding()
  for peer in 1..=3 { node.hear(2, peer, peer) }
  expect node.belief.streak == 0 and node.needs_poll()
}

test "a timeout resets the streak, unless it's for an earlier poll" {
  var node = one_win_from_deciding()
  node.time_out(1)
  expect node.belief.streak == 1 and not node.needs_poll()
  node.time_out(2)
  expect node.belief.streak == 0 and node.needs_poll()
}

test "a poll is returned once, when it ends, with the answer that ended it" {
  var node = one_win_from_deciding()
  expect node.receive(Answer { poll_number: 2, peer: 1, proposal: 1 }).1 is none
  expect node.receive(Answer { poll_number: 2, peer: 3, proposal: 1 }).1?.votes_for(1) == 2
  expect node.receive(Answer { poll_number: 2, peer: 2, proposal: 1 }).1 is none
  expect node.time_out(2) is none
}

test "a poll that times out is returned with the answers that it had" {
  var node = one_win_from_deciding()
  node.hear(2, 1, 0)
  expect node.time_out(1) is none
  expect node.time_out(2)?.votes_for(0) == 1
}

test "a restart returns the open poll with its answers, and undoes the node's progress" {
  var node = one_win_from_deciding()
  node.hear(2, 1, 1)
  expect node.restart(0)?.votes_for(1) == 1
  expect node.belief.streak == 0 and node.belief.confidence(1) == 0
  expect node.preference() == 0 and node.needs_poll()
}

test "after a restart, the poll that was cut off is over, and deciding takes a whole streak" {
  var node = one_win_from_deciding()
  node.restart(0)
  node.ask()
  expect node.hear(2, 1, 1) == :stale
  expect node.time_out(2) is none
  for peer in 1..=2 { node.hear(3, peer, 1) }
  expect node.belief.decision is none
  node.ask()
  for peer in 1..=2 { node.hear(4, peer, 1) }
  expect node.belief.decision == 1
}

test "a restart doesn't undo a decision" {
  var node = one_win_from_deciding()
  for peer in 1..=2 { node.hear(2, peer, 1) }
  expect node.restart(0) is none
  expect node.belief.decision == 1 and node.preference() == 1 and not node.needs_poll()
}

// Snowball as the spec words it, worked out again from the whole log of polls at each step.
data Model { polls: List<List<(Int, Int)>> = [], timed_out: List<Int> = [] }

fn winner_of(answers: [(Int, Int)]) -> Int? {
  [0, 1, 2].first_where(proposal => answers.count(answer => answer.1 == proposal) >= 2)
}

fn Model.is_open(self, number: Int) -> Bool {
  answers = @polls.last() else return false
  number == @polls.size
    and not @timed_out.has(number)
    and answers.size < 3
    and winner_of(answers) is none
}

fn Model.decision(self) -> Int? {
  [.., before, latest] = @polls else return none
  if winner_of(before) == winner_of(latest) { winner_of(latest) } else { none }
}

fn Model.preference(self) -> Int {
  if @decision() is some(decided) { return decided }
  winners = @polls.filter_map(answers => winner_of(answers))
  var preference = 0
  for at, winner in winners {
    so_far = winners[..=at]
    if so_far.count(won => won == winner) > so_far.count(won => won == preference) {
      preference = winner
    }
  }

  preference
}

test "a node agrees with a model, whatever arrives" (seed: u32) {
  var rng = random.new(seed), node = Node.new(small_rules, 0), model = Model {}
  for _ in 0..200 {
    wants_poll = model.decision() is none and not model.is_open(model.polls.size)
    expect node.needs_poll() == wants_poll
    if wants_poll and rng.chance(0.5) {
      node.ask()
      model.polls.push([])
    }

    // Half of the events are for the latest poll. Peer 4 is never asked.
    number = model.polls.size + [-1, 0, 0, 1][rng.below(4)]
    if rng.chance(0.1) {
      node.time_out(number)
      if model.is_open(number) { model.timed_out.push(number) }
    } else {
      peer = rng.between(1, 4)
      proposal = rng.below(3)
      counts = model.is_open(number)
        and peer != 4
        and model.polls[number - 1].all(answer => answer.0 != peer)
      expect (node.hear(number, peer, proposal) is :counted) == counts
      if counts { model.polls[number - 1].push((peer, proposal)) }
    }

    expect node.belief.decision == model.decision()
    expect node.preference() == model.preference()
  }
}
