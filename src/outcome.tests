// Each digit is a node that decided that proposal, and each dash is one that didn't decide. Node n
// decides after n + 1 seconds and polls.
pub fn outcome_of(nodes: Str) -> Outcome {
  var fates = List<Fate>()
  for node, symbol in nodes.bytes {
    decision =
      symbol.to_digit(10).map(digit => Decision { proposal: Size(digit), time: (node + 1) * 1s })
    fates.push(Fate { started_with: 0, polls_started: node + 1, decision })
  }

  Outcome { seed: 1, fates }
}

fn verdicts(nodes: Str) -> (Bool, Bool, Bool) {
  outcome = outcome_of(nodes)
  (outcome.has_agreed(), outcome.has_stalled(), outcome.has_disagreement())
}

// The results say whether the run agreed, stalled and disagreed.
test verdicts {
  "111"  => (true, false, false)
  "1-1"  => (false, true, false)
  "---"  => (false, true, false)
  "1110" => (false, false, true)
  "-0-2" => (false, true, true)
}

test "every node is in one camp, or undecided" {
  outcome = outcome_of("2-02-1")
  camps = outcome.camps()
  expect camps.size == 3 and camps[0] == [2] and camps[1] == [5] and camps[2] == [0, 3]
  expect outcome.undecided() == [1, 4]
}
