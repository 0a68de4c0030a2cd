import random

fn network_with(loss: Percent, duplication: Percent) -> Network<Int> {
  conditions = Conditions { loss, duplication, min_delay: 10ms, max_delay: 50ms }
  Network.new<Int>(conditions, random.new(1))
}

fn Network.arrivals(edit self) -> List<(Duration, T)> {
  var arrivals = List<(Duration, T)>()
  while @next_event(1h) is some(event) { arrivals.push((@now, event)) }
  arrivals
}

test "a reliable network delivers each message once, within its delays but out of order" {
  var network = network_with(0.0, 0.0)
  for message in 0..1000 { network.send(message) }
  arrivals = network.arrivals()
  times = arrivals.map(arrival => arrival.0)
  messages = arrivals.map(arrival => arrival.1)
  expect times.is_sorted() and 10ms <= times[0] < 11ms and 49ms < times[999] <= 50ms
  expect not messages.is_sorted() and messages.sorted() == List.filled_by(1000, i => i)
}

test "messages are lost and duplicated at the given rates, and counted" {
  var network = network_with(20.0, 50.0)
  for message in 0..10_000 { network.send(message) }
  messages = network.arrivals().map(arrival => arrival.1)
  different = Set.of(messages).size
  expect network.traffic
    == Traffic { sent: 10_000, lost: 10_000 - different, duplicated: messages.size - different }

  // These are within four standard deviations of 2,000 and 4,000.
  expect 1840 < network.traffic.lost < 2160 and 3800 < network.traffic.duplicated < 4200
}

test "timers survive total loss, and ties keep their order" {
  var network = network_with(100.0, 100.0)
  network.send(0)
  network.schedule(2s, 1)
  for event in 2..=4 { network.schedule(1s, event) }
  expect network.arrivals() == [(1s, 2), (1s, 3), (1s, 4), (2s, 1)]
}

test "an event may happen at the deadline, but not after it" {
  var network = network_with(0.0, 0.0)
  network.schedule(1s, 1)
  expect network.next_event(999ms) is none
  expect network.next_event(1s) == 1
  network.schedule(1s, 2)
  expect network.arrivals() == [(2s, 2)]
}
