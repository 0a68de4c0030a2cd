// How a run ended, and whether its honest nodes agreed.
import ./network { Traffic }
import ./poll { NodeId, Proposal }

pub data Decision { proposal: Proposal, time: Duration }

// What became of one honest node.
pub data Fate { started_with: Proposal, polls_started: Int, decision: Decision? }

// The answers that reached honest nodes.
pub data AnswerCounts { counted: Int = 0, stale: Int = 0, repeated: Int = 0 }

pub data Outcome {
  seed: Int,
  fates: List<Fate>,  // An honest node's id is its position here.
  traffic: Traffic = Traffic {},
  answers: AnswerCounts = AnswerCounts {},
}

pub spec fn Outcome.has_decided(self, node: Int, proposal: Proposal) -> Bool {
  0 <= node < @fates.size
    and @fates[node].decision is some(decision)
    and decision.proposal == proposal
}

pub spec fn Outcome.camp_size(self, proposal: Proposal) -> Int {
  @fates.count(fate => fate.decision?.proposal == proposal)
}

// Some honest node started with this proposal.
pub spec fn Outcome.has_starter(self, proposal: Proposal) -> Bool {
  any fate in @fates { fate.started_with == proposal }
}

// How many nodes decided a proposal that no honest node started with.
pub spec fn Outcome.misled_count(self) -> Int {
  @fates.count(fate => fate.decision is some(decision) and not @has_starter(decision.proposal))
}

// Each proposal that was decided, with the nodes that decided it.
pub fn Outcome.camps(self) -> Map<Proposal, List<NodeId>> {
  claim every proposal: Proposal, node: NodeId {
    (result.get(proposal) is some(members) and members.has(node)) == @has_decided(node, proposal)
  }

  claim every _, members in result { members.size > 0 }
  claim every proposal: Proposal { (result.get(proposal)?.size else 0) == @camp_size(proposal) }

  var camps = Map<Proposal, List<NodeId>>()
  for node, fate in @fates {
    invariant every proposal: Proposal, earlier: NodeId {
      (camps.get(proposal) is some(members) and members.has(earlier))
        == (earlier < node and @has_decided(earlier, proposal))
    }

    invariant every proposal: Proposal {
      (camps.get(proposal)?.size else 0)
        == @fates[..node].count(done => done.decision?.proposal == proposal)
    }

    if fate.decision is some(decision) { camps.get_or_insert(decision.proposal, []).push(node) }
  }

  camps
}

pub fn Outcome.has_disagreement(self) -> Bool {
  claim result == any one in @fates {
    any other in @fates {
      one.decision is some(a) and other.decision is some(b) and a.proposal != b.proposal
    }
  }

  decisions = @decisions()
  decisions.any(decision => decision.proposal != decisions[0].proposal)
}

pub fn Outcome.has_stalled(self) -> Bool {
  claim result == (@decisions().size < @fates.size)

  @fates.any(fate => fate.decision is none)
}

pub fn Outcome.has_agreed(self) -> Bool {
  claim result == every one in @fates {
    every other in @fates {
      one.decision is some(a) and other.decision is some(b) and a.proposal == b.proposal
    }
  }

  not @has_stalled() and not @has_disagreement()
}

// The camps whose proposal no honest node started with.
pub fn Outcome.misled_camps(self) -> Map<Proposal, List<NodeId>> {
  claim every proposal: Proposal, node: NodeId {
    (result.get(proposal) is some(members) and members.has(node))
      == (@has_decided(node, proposal) and not @has_starter(proposal))
  }

  claim every _, members in result { members.size > 0 }

  started = Set.of(@fates.map(fate => fate.started_with))
  var camps = @camps()
  camps.retain((proposal, _) => not started.has(proposal))
  camps
}

pub fn Outcome.is_misled(self) -> Bool {
  claim result == (@misled_count() > 0)

  not @misled_camps().is_empty()
}

// The nodes that decided, apart from the largest camp whose proposal an honest node started with.
pub fn Outcome.mistaken_count(self) -> Int {
  spec decided = @fates.count(fate => fate.decision is not none)
  claim every fate in @fates { result <= decided - @camp_size(fate.started_with) }
  claim result == decided
    or any fate in @fates { result == decided - @camp_size(fate.started_with) }

  claim result >= @misled_count()

  camps = @camps()
  largest = @fates.map(fate => camps.get(fate.started_with)?.size else 0).max() else 0
  @decisions().size - largest
}

pub fn Outcome.decisions(self) -> List<Decision> { @fates.filter_map(fate => fate.decision) }

pub fn Outcome.decision_times(self) -> List<Duration> {
  claim result.size == @fates.count(fate => fate.decision is not none)

  @decisions().map(decision => decision.time)
}

pub fn Outcome.undecided(self) -> List<NodeId> {
  claim result.size == @fates.count(fate => fate.decision is none)
  claim every node: NodeId {
    result.has(node) == (node < @fates.size and @fates[node].decision is none)
  }

  var undecided = List<NodeId>()
  for node, fate in @fates {
    if fate.decision is none { undecided.push(node) }
  }

  undecided
}
