test default_step {
  1us                   => 1ms
  20ms                  => 1ms
  20_001us              => 2ms
  40_001us              => 5ms
  100_001us             => 10ms
  400ms                 => 20ms
  30s                   => 2s
  1h                    => 200s
  ((1 << 60) - 1) * 1us => 100_000_000_000s
}

fn row_times(step: Duration, end: Duration) -> List<Duration> {
  var timeline = Timeline.new(step, end, [1, 1])
  timeline.extend_to(end)
  timeline.rows.map(row => row.time)
}

test row_times {
  1s, 3s     => [1s, 2s, 3s]
  1s, 2001ms => [1s, 2s, 2001ms]
  1s, 1s     => [1s]
  1m, 1s     => [1s]
}

test "a row includes what happens at exactly its time, and a quiet one repeats the nodes" {
  var timeline = Timeline.new(1s, 3500ms, [2, 1])
  timeline.add_poll(1s, :won(1), [1, 2], 1)
  timeline.add_poll(1s, :short, [1, 2], none)
  timeline.add_poll(2_000_001us, :split, [1, 2], none)
  timeline.add_poll(3500ms, :won(1), [0, 3], none)
  expect timeline.rows == [
    Row { time: 1s, preferring: [1, 2], decided: [0, 1], polls: PollCounts { won: 1, short: 1 } },
    Row { time: 2s, preferring: [1, 2], decided: [0, 1] },
    Row { time: 3s, preferring: [1, 2], decided: [0, 1], polls: PollCounts { split: 1 } },
    Row { time: 3500ms, preferring: [0, 3], decided: [0, 1], polls: PollCounts { won: 1 } },
  ]

  expect timeline.totals() == PollCounts { won: 2, split: 1, short: 1 }
}
