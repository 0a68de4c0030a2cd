test proposal_name {
  0   => "A"
  25  => "Z"
  26  => "AA"
  701 => "ZZ"
  702 => "AAA"
}

test "ranges name every id, and no other" {
  expect id_ranges([]) == ""
  expect id_ranges([4]) == "4"
  expect id_ranges([0, 1, 2, 4, 6, 7]) == "0-2, 4, 6-7"
}

fn expand_ranges(ranges: Str) -> List<Int> {
  var ids = List<Int>()
  for range in ranges.replace(",", "").words() {
    (first, last) = range.cut('-')
    low = first.to_int() else panic("a range starts with a number")
    high = (last else first).to_int() else panic("a range ends with a number")
    for id in low..=high { ids.push(id) }
  }

  ids
}

test "ranges read back as the same ids, even if those are unsorted or repeated" (ids: List<u8>) {
  wide = ids.map(id => Int(id))
  expect expand_ranges(id_ranges(wide)) == wide
}

test "thousands of ranges are all listed" {
  ids = List.filled_by(10_000, id => id).filter(id => id % 5 != 1 and id % 7 != 3)
  expect expand_ranges(id_ranges(ids)) == ids
}

test "quantiles come from the sorted times" {
  expect time_quantiles([3s, 250ms, 1s], [0.0, 0.5, 0.75, 1.0])?.join(" ")
    == "0.250s 1.000s 2.000s 3.000s"
  expect time_quantiles([], [0.5]) is none
}

fn written(time: Duration) -> Text? { time_quantiles([time], [0.5])?.join("") }

test written {
  1us      => "0.000001s"
  999us    => "0.000999s"
  1234us   => "0.00123s"
  99_940us => "0.0999s"
  100ms    => "0.100s"
  1h       => "3600.000s"
}
