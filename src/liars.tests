const query = Query { poll_number: 5, asker: 1, peer: 9, preference: 1 }

// Each answer's poll and proposal, when honest nodes prefer 1, then 0, and then 2.
fn lies(tactic: Tactic) -> List<(Int, Int)> {
  var liars = Liars { tactic, quorum: 3, rng: random.new(1) }
  liars.answers_to(query, [30, 60, 10]).map(answer => (answer.poll_number, answer.proposal))
}

test lies {
  :silent   => []
  :stubborn => [(5, 2)]
  :stuff    => [(5, 2), (5, 2), (5, 2), (4, 2)]
  :flatter  => [(5, 1)]
  :balance  => [(5, 0)]
}

test runner_up {
  [9, 1]       => 1
  [1, 9]       => 0
  [5, 5]       => 1
  [0, 3, 9, 3] => 1
}

test "a random liar backs every proposal, and no other" {
  var liars = Liars { tactic: :random, quorum: 3, rng: random.new(1) }, backed = Set<Int>()
  for _ in 0..100 {
    for answer in liars.answers_to(query, [9, 0, 0]) { backed.add(answer.proposal) }
  }

  expect backed == Set.of([0, 1, 2])
}

test "a liar answers in its own name" {
  var liars = Liars { tactic: each(Tactic.all), quorum: 3, rng: random.new(1) }
  expect liars.answers_to(query, [1, 1]).all(answer => answer.peer == 9)
}
