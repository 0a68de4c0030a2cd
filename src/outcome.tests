// Each digit is a node that decided that proposal, and each dash is one that didn't decide. Node n
// decides after n + 1 seconds and polls. `starts` has a digit for what each node started with.
// Without it, each started with what it decided, or else with A.
pub fn outcome_of(nodes: Str, starts: Str? = none) -> Outcome {
  start_digits = starts else nodes
  var fates = List<Fate>()
  for node, symbol in nodes.bytes {
    decision =
      symbol.to_digit(10).map(digit => Decision { proposal: Size(digit), time: (node + 1) * 1s })
    started_with = Size(start_digits[node].to_digit(10) else 0)
    fates.push(Fate { started_with, polls_started: node + 1, decision })
  }

  Outcome { seed: 1, fates }
}

fn verdicts(nodes: Str) -> (Bool, Bool, Bool) {
  outcome = outcome_of(nodes)
  (outcome.has_agreed(), outcome.has_stalled(), outcome.has_disagreement())
}

// The results say whether the run agreed, stalled and disagreed.
test verdicts {
  "111"  => (true, false, false)
  "1-1"  => (false, true, false)
  "---"  => (false, true, false)
  "1110" => (false, false, true)
  "-0-2" => (false, true, true)
}

test "every node is in one camp, or undecided" {
  outcome = outcome_of("2-02-1")
  camps = outcome.camps()
  expect camps.size == 3 and camps[0] == [2] and camps[1] == [5] and camps[2] == [0, 3]
  expect outcome.undecided() == [1, 4]
}

fn mistaken(starts: Str, nodes: Str) -> Int { outcome_of(nodes, starts).mistaken_count() }

test mistaken {
  "0011", "1111"                                   => 0
  "0011", "0111"                                   => 1
  "0011", "0011"                                   => 2  // In a tie, just one camp is right.
  "0000", "0111"                                   => 3
  "0000", "1122"                                   => 4
  "0000", "-11-"                                   => 2
  "0000", "----"                                   => 0
  "0001", "011-"                                   => 1  // An undecided node's start counts too.
  "000000000011111111111", "001111111222222222222" => 14
}
