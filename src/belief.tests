// The belief of a node that starts with proposal 0 and needs 3 wins in a row. Each digit is a poll
// that was won by that proposal, and each dash is one that failed.
fn after_polls(polls: Str) -> Belief {
  var belief = Belief.new(0, 3)
  for poll in polls.bytes {
    belief.record(if poll.to_digit(10) is some(winner) { :won(Size(winner)) } else { :failed })
  }

  belief
}

fn summary(polls: Str) -> (Proposal, Int, Proposal?) {
  belief = after_polls(polls)
  (belief.preference, belief.streak, belief.decision)
}

// The results are the preference, the streak and the decision.
test summary {
  ""          => (0, 0, none)
  "1"         => (1, 1, none)
  "11"        => (1, 2, none)
  "111"       => (1, 3, 1)
  "11-"       => (1, 0, none)  // A failure ends the streak, and leaves the confidence.
  "11-11"     => (1, 2, none)
  "11-111"    => (1, 3, 1)
  "110"       => (1, 1, none)  // Another winner starts a streak of its own.
  "1100"      => (1, 2, none)  // A tie keeps the preference.
  "1100-0"    => (0, 1, none)
  "11-11-222" => (2, 3, 2)  // The streak decides, although 1 has won more polls.
}

test "confidence counts every win" {
  belief = after_polls("1-01-21")
  expect (belief.confidence(0), belief.confidence(1), belief.confidence(3)) == (1, 3, 0)
}

test "wins that were forgotten don't outweigh a new one" {
  var belief = after_polls("11-11-")
  belief.forget(0)
  expect belief.preference == 0 and belief.confidence(1) == 0
  belief.record(:won(2))
  expect belief.preference == 2
}
