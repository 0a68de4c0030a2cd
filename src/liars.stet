// How lying nodes answer. They never poll, and can't answer in another node's name.
import random { Rng }
import ./poll { Answer, NodeId, Proposal }

pub type Tactic =
  | silent    // never answer
  | random    // back any proposal
  | stubborn  // always back the last proposal
  | stuff     // the same, but repeat it a quorum of times, and answer the poll before too
  | flatter   // back whatever the asker prefers
  | balance   // back the honest nodes' runner-up

pub data Query { poll_number: Int, asker: NodeId, peer: NodeId, preference: Proposal }

// For each proposal, the number of honest nodes that prefer it. Liars always know this.
pub type Support = List<Int> where it.size >= 2

pub data Liars { tactic: Tactic, quorum: Size, rng: Rng }

// The answers are what this tactic calls for.
pub spec fn follows_tactic(
  answers: [Answer],
  tactic: Tactic,
  quorum: Int,
  query: Query,
  support: Support,
) -> Bool {
  last = support.size - 1
  is_one_answer = answers.size == 1 and answers[0].poll_number == query.poll_number
  match tactic {
    :silent => answers.size == 0
    :random => is_one_answer and answers[0].proposal <= last
    :stubborn => is_one_answer and answers[0].proposal == last
    :stuff => answers.size == quorum + 1 and every at, answer in answers {
      answer.proposal == last and answer.poll_number == query.poll_number - Int(at == quorum)
    }
    :flatter => is_one_answer and answers[0].proposal == query.preference
    :balance => is_one_answer and is_second(answers[0].proposal, support)
  }
}

// Just one proposal is ahead of this one.
spec fn is_second(proposal: Int, support: [Int]) -> Bool {
  0 <= proposal < support.size and any leader in 0..support.size {
    every other in 0..support.size { is_ahead(other, proposal, support) == (other == leader) }
  }
}

spec fn is_ahead(one: Int, other: Int, support: [Int]) -> Bool {
  0 <= one < support.size
    and 0 <= other < support.size
    and (support[one] > support[other] or (support[one] == support[other] and one < other))
}

pub fn Liars.answers_to(edit self, query: Query, support: Support) -> List<Answer> {
  claim follows_tactic(result, @tactic, @quorum, query, support)
  claim @tactic == old @tactic and @quorum == old @quorum

  // A liar can't answer in another node's name.
  claim every answer in result { answer.peer == query.peer }

  last = support.size - 1
  match @tactic {
    :silent => []
    :random => [query.answer(@rng.below(support.size))]
    :stubborn => [query.answer(last)]
    :stuff => {
      var answers = List.filled(@quorum, query.answer(last))
      answers.push(Answer { ..query.answer(last), poll_number: query.poll_number - 1 })
      answers
    }
    :flatter => [query.answer(query.preference)]
    :balance => [query.answer(runner_up(support))]
  }
}

pub fn Query.answer(self, proposal: Proposal) -> Answer {
  Answer { poll_number: @poll_number, peer: @peer, proposal }
}

// Of proposals with equal support, the earlier one ranks higher.
fn runner_up(support: Support) -> Proposal {
  claim is_second(result, support)

  var ranking = List.filled_by(support.size, proposal => proposal)
  ranking.sort_by(proposal => (-support[proposal], proposal))

  prove every other in 0..support.size {
    is_ahead(other, ranking[1], support) == (other == ranking[0])
  }

  ranking[1]
}
