// One poll: who was asked, and which of their answers count.

pub type NodeId = Size
pub type Proposal = Size

// A peer's answer to one of a node's polls, which that node numbers from 1.
pub data Answer { poll_number: Int, peer: NodeId, proposal: Proposal }

// What became of an answer.
pub type Receipt =
  | counted
  | stale     // It's for a poll that isn't open.
  | repeated  // Its peer has already been counted in this poll.
  | unasked   // Its peer isn't in this poll's sample.

// All that a node takes from a poll that has ended.
pub type PollResult = won(Proposal) | failed

// A PollResult as an explanation shows it, which also says why a poll failed. It's short if its
// missing answers could have won it, and otherwise split.
pub type Ending = won(Proposal) | split | short

pub spec fn Ending.matches(self, poll: PollResult) -> Bool {
  match poll {
    :won(winner) => self is :won(shown) and shown == winner
    :failed => self is not :won(_)
  }
}

pub type Poll {
  pub readonly number: Int,
  pub readonly asked: Set<NodeId>,
  pub readonly answers: Map<NodeId, Proposal>,
  tally: Map<Proposal, Int>,
}
  claim every peer, _ in @answers { @asked.has(peer) }

  // A proposal has one vote for each different peer that backed it.
  claim every proposal: Proposal { (@tally.get(proposal) else 0) == @backers(proposal) }

pub spec fn Poll.backers(self, proposal: Proposal) -> Int {
  @answers.values().count(answer => answer == proposal)
}

pub fn Poll.new(number: Int, take asked: Set<NodeId>) -> Poll {
  claim result.number == number and result.asked == old asked and result.answers.is_empty()

  Poll { number, asked, answers: Map(), tally: Map() }
}

pub fn Poll.votes_for(self, proposal: Proposal) -> Int {
  claim result == @backers(proposal)

  @tally.get(proposal) else 0
}

pub fn Poll.has_every_answer(self) -> Bool { @answers.size == @asked.size }

pub fn Poll.missing_count(self) -> Int { @asked.size - @answers.size }

// Works out how this poll ended from its votes. Only a poll that timed out, or that a restart cut
// off, can fail with answers missing, so no other is short.
pub fn Poll.ending(self, quorum: Size) -> Ending {
  require quorum > 0
  claim if result is :won(winner) {
    @backers(winner) >= quorum
  } else {
    every proposal: Proposal { @backers(proposal) < quorum }
  }

  claim if result is not :won(_) {
    (result is :short)
      == any proposal: Proposal { @backers(proposal) + @asked.size - @answers.size >= quorum }
  }

  var most_votes = 0
  for proposal, votes in @tally {
    if votes >= quorum { return :won(proposal) }
    most_votes = max(most_votes, votes)
  }

  if most_votes + @missing_count() >= quorum { :short } else { :split }
}

// Counts a peer's first answer to this poll, and ignores any other.
pub fn Poll.record(edit self, answer: Answer) -> Receipt {
  claim (result is :counted)
    == (answer.poll_number == @number
      and @asked.has(answer.peer)
      and not (old @answers).has(answer.peer))
  claim if result is :counted {
    @answers.get(answer.peer) == answer.proposal
  } else {
    identical(self, old self)
  }

  claim every other: NodeId {
    other == answer.peer or @answers.get(other) == (old @answers).get(other)
  }

  if answer.poll_number != @number { return :stale }
  if not @asked.has(answer.peer) { return :unasked }
  if @answers.has(answer.peer) { return :repeated }

  @answers[answer.peer] = answer.proposal
  @tally.get_or_insert(answer.proposal, 0) += 1
  :counted
}
