// How lying nodes answer. They never poll, and can't answer in another node's name.
import random { Rng }
import ./poll { Answer, NodeId, Proposal }

pub type Tactic =
  | silent    // never answer
  | random    // back any proposal
  | stubborn  // always back the last proposal
  | stuff     // the same, but repeat it a quorum of times, and answer the poll before too
  | flatter   // back whatever the asker prefers
  | balance   // back the honest nodes' runner-up

pub data Query { poll_number: Int, asker: NodeId, peer: NodeId, preference: Proposal }

// For each proposal, the number of honest nodes that prefer it. Liars always know this.
pub type Support = List<Int> where it.size >= 2

pub data Liars { tactic: Tactic, quorum: Size, rng: Rng }

pub fn Liars.answers_to(edit self, query: Query, support: Support) -> List<Answer> {
  last = support.size - 1
  match @tactic {
    :silent => []
    :random => [query.answer(@rng.below(support.size))]
    :stubborn => [query.answer(last)]
    :stuff => {
      var answers = List.filled(@quorum, query.answer(last))
      answers.push(Answer { ..query.answer(last), poll_number: query.poll_number - 1 })
      answers
    }
    :flatter => [query.answer(query.preference)]
    :balance => [query.answer(runner_up(support))]
  }
}

pub fn Query.answer(self, proposal: Proposal) -> Answer {
  Answer { poll_number: @poll_number, peer: @peer, proposal }
}

// Of proposals with equal support, the earlier one ranks higher.
fn runner_up(support: Support) -> Proposal {
  List.filled_by(support.size, proposal => proposal).sorted_by(proposal => -support[proposal])[1]
}
