fn second_poll() -> Poll { Poll.new(2, Set.of([4, 5, 6])) }

test "each peer that was asked adds one vote" {
  var poll = second_poll()
  expect poll.record(Answer { poll_number: 2, peer: 4, proposal: 0 }) == :counted
  expect poll.record(Answer { poll_number: 2, peer: 6, proposal: 1 }) == :counted
  expect not poll.has_every_answer()
  expect poll.record(Answer { poll_number: 2, peer: 5, proposal: 1 }) == :counted
  expect poll.has_every_answer()
  expect (poll.votes_for(0), poll.votes_for(1), poll.votes_for(2)) == (1, 2, 0)
}

test "a peer counts once, even if it changes its answer" {
  var poll = second_poll()
  expect poll.record(Answer { poll_number: 2, peer: 4, proposal: 0 }) == :counted
  expect poll.record(Answer { poll_number: 2, peer: 4, proposal: each(0, 1) }) == :repeated
  expect (poll.votes_for(0), poll.votes_for(1)) == (1, 0)
}

test "an answer to another poll doesn't count, or use up its peer's vote" {
  var poll = second_poll()
  expect poll.record(Answer { poll_number: each(1, 3), peer: 4, proposal: 0 }) == :stale
  expect poll.votes_for(0) == 0
  expect poll.record(Answer { poll_number: 2, peer: 4, proposal: 1 }) == :counted
}

test "a peer that wasn't asked doesn't count" {
  var poll = second_poll()
  expect poll.record(Answer { poll_number: 2, peer: 7, proposal: 0 }) == :unasked
  expect poll.votes_for(0) == 0
}

// Five peers are asked, and four make a quorum.
fn ending_of(votes: List<Proposal>) -> Ending {
  var poll = Poll.new(1, Set.of([0, 1, 2, 3, 4]))
  for peer, proposal in votes { _ = poll.record(Answer { poll_number: 1, peer, proposal }) }
  poll.ending(4)
}

test ending_of {
  [1, 1, 1, 1]    => :won(1)
  [0, 2, 2, 2, 2] => :won(2)
  [0, 0, 0, 1, 1] => :split
  [0, 0, 1, 1]    => :split  // It timed out, but the last answer couldn't have won it.
  [0, 1, 2]       => :split
  [0, 1, 1, 1]    => :short
  [0, 1]          => :short
  []              => :short
}
