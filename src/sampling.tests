import random

test "the largest sample is everyone else" {
  var rng = random.new(1)
  expect pick_peers(edit rng, 2, 5, 4) == Set.of([0, 1, 3, 4])
}

test "every sample is about equally likely" {
  asker = Size(each(0..5))
  var rng = random.new(1), seen = Map<List<NodeId>, Int>()
  for _ in 0..6000 {
    seen.increment(pick_peers(edit rng, asker, 5, 2).keys().sorted())
  }

  // There are six pairs, and these bounds are four standard deviations from 1,000.
  expect seen.size == 6 and seen.values().all(count => 885 < count < 1115)
}
