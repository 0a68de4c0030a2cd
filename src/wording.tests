test proposal_name {
  0   => "A"
  25  => "Z"
  26  => "AA"
  701 => "ZZ"
  702 => "AAA"
}

test "ranges name every id, and no other" {
  expect id_ranges([]) == ""
  expect id_ranges([4]) == "4"
  expect id_ranges([0, 1, 2, 4, 6, 7]) == "0-2, 4, 6-7"
}

test "quantiles come from the sorted times" {
  expect time_quantiles([3s, 250ms, 1s], [0.0, 0.5, 0.75, 1.0])?.join(" ")
    == "0.250s 1.000s 2.000s 3.000s"
  expect time_quantiles([], [0.5]) is none
}
