// The rules that an honest node follows. It has no clock or network: its caller picks its peers,
// carries its messages and tells it when a poll has run out of time.
import ./belief { Belief }
import ./count { Count }
import ./poll { Answer, NodeId, Poll, Proposal, Receipt }

// The quorum is a majority of the sample, so at most one proposal can reach it.
pub data Rules { sample_size: Count, quorum: Count, streak_to_decide: Count }
  where sample_size / 2 < quorum <= sample_size

pub type Node {
  pub readonly rules: Rules,
  pub readonly belief: Belief,
  pub readonly polls_started: Size = 0,
  pub readonly open_poll: Poll? = none,
}
  claim @belief.streak_to_decide == @rules.streak_to_decide

  // Only the latest poll can be open, and each earlier one has had exactly one result.
  claim @belief.history.size == @polls_started - Int(@open_poll is not none)
  claim if @open_poll is some(poll) {
    poll.number == @polls_started
      and poll.asked.size == @rules.sample_size
      and @belief.decision is none
  }

  // A poll doesn't stay open once it has a winner.
  claim if @open_poll is some(poll) {
    every proposal: Proposal { poll.backers(proposal) < @rules.quorum }
  }

  // No poll's number is used again.
  claim every method { @polls_started >= old @polls_started }

  // A node never changes its decision.
  claim every method {
    old @belief.decision is none or @belief.decision == old @belief.decision
  }

pub fn Node.new(rules: Rules, preference: Proposal) -> Node {
  claim result.rules == rules and result.belief.preference == preference
  claim result.polls_started == 0 and result.belief.decision is none

  Node { rules, belief: Belief.new(preference, rules.streak_to_decide) }
}

// What this node tells a peer that polls it.
pub fn Node.preference(self) -> Proposal {
  claim if @belief.decision is some(decided) { result == decided }

  @belief.preference
}

pub fn Node.needs_poll(self) -> Bool { @belief.decision is none and @open_poll is none }

// Returns the new poll's number, which each answer has to quote.
pub fn Node.start_poll(edit self, take peers: Set<NodeId>) -> Int {
  require @needs_poll(), peers.size == @rules.sample_size
  claim result == @polls_started and result == old @polls_started + 1
  claim @open_poll is some(poll) and poll.asked == old peers and poll.answers.is_empty()
  claim identical(@belief, old @belief)

  @polls_started += 1
  @open_poll = Poll.new(@polls_started, peers)
  @polls_started
}

// The answer is for this poll, from a peer that was asked and hasn't answered yet.
spec fn is_awaited(poll: Poll, answer: Answer) -> Bool {
  answer.poll_number == poll.number
    and poll.asked.has(answer.peer)
    and not poll.answers.has(answer.peer)
}

// This is the node's last poll to have a result, and its votes bear that result out.
pub spec fn Node.has_just_ended(self, poll: Poll) -> Bool {
  poll.number == @belief.history.size
    and poll.asked.size == @rules.sample_size
    and @belief.history.last() is some(latest)
    and every proposal: Proposal {
      (poll.backers(proposal) >= @rules.quorum) == (latest is :won(winner) and winner == proposal)
    }
}

// A poll is won as soon as a proposal has a quorum, and fails if all have answered without one.
// If the answer ends its poll, that poll is returned too.
pub fn Node.receive(edit self, answer: Answer) -> (Receipt, Poll?) {
  claim (result.0 is :counted) == (old @open_poll is some(poll) and is_awaited(poll, answer))
  claim if result.0 is not :counted { identical(self, old self) }

  // An answer to a poll that has a result never counts.
  claim if answer.poll_number <= old @belief.history.size { result.0 is :stale }

  claim if result.0 is :counted and old @open_poll is some(poll) {
    if poll.backers(answer.proposal) + 1 == @rules.quorum {
      @belief.history == old @belief.history + [:won(answer.proposal)]
    } else if poll.answers.size + 1 == @rules.sample_size {
      @belief.history == old @belief.history + [:failed] and @belief.streak == 0
    } else {
      identical(@belief, old @belief)
    }
  }

  // A poll is returned just when it ends.
  claim (result.1 is not none) == (old @open_poll is not none and @open_poll is none)

  claim if result.1 is some(ended) {
    @has_just_ended(ended) and @belief.history[..ended.number - 1] == old @belief.history
  } else {
    identical(@belief, old @belief)
  }

  // Open or ended, a poll remembers each peer that it has counted, and gains no others.
  claim if result.0 is :counted
      and old @open_poll is some(before)
      and (@open_poll else result.1) is some(after) {
    after.asked == before.asked and every peer: NodeId {
      if peer == answer.peer {
        after.answers.get(peer) == answer.proposal
      } else {
        after.answers.get(peer) == before.answers.get(peer)
      }
    }
  }

  edit poll = @open_poll else return (:stale, none)
  receipt = poll.record(answer)
  if receipt is not :counted { return (receipt, none) }

  if poll.votes_for(answer.proposal) >= @rules.quorum {
    @belief.record(:won(answer.proposal))
  } else if poll.has_every_answer() {
    @belief.record(:failed)
  } else {
    return (:counted, none)
  }

  (:counted, @open_poll.take())
}

// Fails that poll and returns it, unless it has already ended.
pub fn Node.time_out(edit self, poll_number: Int) -> ignorable Poll? {
  claim if old @open_poll is some(poll) and poll.number == poll_number {
    @belief.history == old @belief.history + [:failed]
      and @belief.streak == 0
      and identical(result, old @open_poll)
  } else {
    identical(self, old self) and result is none
  }

  claim if result is some(ended) { @has_just_ended(ended) }

  if @open_poll?.number != poll_number { return none }
  @belief.record(:failed)
  @open_poll.take()
}

// Fails the open poll and returns it, and goes back to `preference` with no streak or confidence.
// A node that has decided has no open poll, and stays as it is, since its decision has to stand.
pub fn Node.restart(edit self, preference: Proposal) -> ignorable Poll? {
  require not @needs_poll()
  claim if old @belief.decision is none {
    identical(result, old @open_poll)
      and @belief.history == old @belief.history + [:failed]
      and @belief.is_fresh(preference)
  } else {
    identical(self, old self) and result is none
  }

  claim if result is some(ended) { @has_just_ended(ended) }

  cut_off = try @time_out(@polls_started)
  @belief.forget(preference)
  cut_off
}
