test proposal_name {
  0   => "A"
  25  => "Z"
  26  => "AA"
  701 => "ZZ"
  702 => "AAA"
}

test "ranges name every id, and no other" {
  expect id_ranges([]) == ""
  expect id_ranges([4]) == "4"
  expect id_ranges([0, 1, 2, 4, 6, 7]) == "0-2, 4, 6-7"
}

test "decision times come from the sorted decisions" {
  decisions = [3s, 250ms, 1s].map(time => Decision { proposal: 0, time })
  expect decision_times(decisions, [0.0, 0.5, 0.75, 1.0])?.join(" ")
    == "0.250s 1.000s 2.000s 3.000s"
  expect decision_times([], [0.5]) is none
}
