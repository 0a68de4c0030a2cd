// What a node believes, and how the result of each poll changes that.
import ./count { Count }
import ./poll { PollResult, Proposal }

pub type Belief {
  pub readonly streak_to_decide: Count,
  pub readonly preference: Proposal,
  pub readonly decision: Proposal? = none,

  // The last `streak` polls were all won by `last_winner`.
  pub readonly streak: Size = 0,
  last_winner: Proposal,

  // The number of polls that each proposal has won since any restart, in a row or not.
  wins: Map<Proposal, Int> = Map(),

  // The result of every poll that has ended, oldest first, even from before a restart. Only claims
  // read this and the next, so neither takes any memory.
  pub readonly history: ProofOnly<List<PollResult>> = proof_only([]),

  // The part of `history` since the node restarted, or all of it if it hasn't.
  pub readonly remembered: ProofOnly<List<PollResult>> = proof_only([]),
}
  claim every proposal: Proposal {
    wins_in_a_row(@history, proposal) == if proposal == @last_winner { @streak } else { 0 }
  }
  claim every proposal: Proposal {
    @confidence(proposal) == @remembered.count(result => result == :won(proposal))
  }

  // An undecided node has no full streak, and prefers a proposal with the most confidence.
  claim if @decision is none {
    every proposal: Proposal {
      wins_in_a_row(@history, proposal) < @streak_to_decide
        and @confidence(proposal) <= @confidence(@preference)
    }
  }

  // A decision follows a full streak, and is what the node prefers from then on.
  claim if @decision is some(decided) {
    wins_in_a_row(@history, decided) == @streak_to_decide and @preference == decided
  }

// How many polls at the end of `history` were won by `proposal`.
pub spec fn wins_in_a_row(history: [PollResult], proposal: Proposal) -> Int {
  claim 0 <= result <= history.size
  claim every at, poll in history { at < history.size - result or poll == :won(proposal) }

  last = history.last() else return 0
  if last == :won(proposal) { wins_in_a_row(history[..history.size - 1], proposal) + 1 } else { 0 }
}

pub fn Belief.new(preference: Proposal, streak_to_decide: Count) -> Belief {
  claim result.preference == preference and result.streak_to_decide == streak_to_decide
  claim result.decision is none and result.history.size == 0 and result.remembered.size == 0

  Belief { streak_to_decide, preference, last_winner: preference }
}

pub fn Belief.confidence(self, proposal: Proposal) -> Int { @wins.get(proposal) else 0 }

pub fn Belief.record(edit self, poll: PollResult) {
  require @decision is none
  claim @history == old @history + [poll] and @remembered == old @remembered + [poll]
  claim if poll is :failed { @streak == 0 and @preference == old @preference }

  // A tie isn't enough to change a node's mind.
  claim if @decision is none and @preference != old @preference {
    @confidence(@preference) > @confidence(old @preference)
  }

  @history = proof_only(@history + [poll])
  @remembered = proof_only(@remembered + [poll])
  :won(winner) = poll else {
    @streak = 0
    return
  }

  @wins.get_or_insert(winner, 0) += 1
  if (@wins.get(winner) else 0) > (@wins.get(@preference) else 0) { @preference = winner }

  @streak = if winner == @last_winner { @streak + 1 } else { 1 }
  @last_winner = winner
  if @streak == @streak_to_decide {
    @decision = winner
    @preference = winner
  }
}

// The node prefers this proposal, and has made no progress toward deciding any.
pub spec fn Belief.is_fresh(self, preference: Proposal) -> Bool {
  @preference == preference
    and @decision is none
    and @streak == 0
    and every proposal: Proposal { @confidence(proposal) == 0 }
}

// Drops all confidence and goes back to `preference`, once a failed poll has ended the streak.
pub fn Belief.forget(edit self, preference: Proposal) {
  require @decision is none, @streak == 0
  claim @is_fresh(preference)

  @remembered = proof_only([])
  @wins = Map()
  @preference = preference
}
