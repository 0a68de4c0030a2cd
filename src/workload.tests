import ./options { options_from }

fn is_refused(line: Str) -> Bool { has_too_many_messages(options_from(line).setup()) }

test is_refused {
  ""                                  => false
  "--nodes 10000 --sample 1000"       => false
  "--nodes 10001 --sample 1000"       => true
  "--nodes 10000 --sample 1001"       => true
  "--nodes 10000 --sample 1000 --timeout 100ms" => false
  "--nodes 10000 --sample 1000 --timeout 99999us" => true
  "--timeout 61us"                    => false
  "--timeout 60us"                    => true
  "--timeout 1us --time-limit 1666us" => false
  "--timeout 1us --time-limit 1667us" => true
  "--timeout 1us --min-delay 1us --max-delay 1666us" => false
  "--timeout 1us --min-delay 1us --max-delay 1667us" => true
}

test "only liars who stuff add to a round, by the quorum that's in use" {
  crowd = "--nodes 1000 --sample 100"
  expect not is_refused("{crowd} --tactic stuff --quorum 100 --liars 990")
  expect is_refused("{crowd} --tactic stuff --quorum 100 --liars 991")
  expect not is_refused("{crowd} --tactic stuff --liars 999")

  other = each("silent", "random", "stubborn", "flatter", "balance")
  expect not is_refused("{crowd} --tactic {other} --quorum 100 --liars 999")
}

fn is_warned(line: Str) -> Bool { can_stall_long(options_from(line).setup()) }

test is_warned {
  ""                                        => false
  "--nodes 10000"                           => false
  "--nodes 10001"                           => true
  "--nodes 10000 --time-limit 30000001us"   => true
  "--timeout 6ms"                           => false
  "--timeout 5999us"                        => true
  "--min-delay 1us --max-delay 3ms"         => false
  "--min-delay 1us --max-delay 2999us"      => true
  "--timeout 1ms --time-limit 5s"           => false
  "--nodes 5000 --tactic stuff --liars 357" => false
  "--nodes 5000 --tactic stuff --liars 358" => true
  "--nodes 5000 --tactic stubborn --liars 358" => false
}

const longest = "{(1 << 60) - 1}us"
const largest = "--nodes 100000 --sample 99999 --quorum 99999 --liars 99999 --tactic stuff"

test "the most extreme options are judged without overflow" {
  expect is_refused("{largest} --timeout 1us --max-delay {longest} --time-limit {longest}")
  expect not is_refused("--timeout {longest} --max-delay {longest} --time-limit {longest}")
  expect is_warned("{largest} --timeout 1us --time-limit {longest}")
  expect not is_warned("--timeout {longest} --max-delay {longest} --time-limit {longest}")
}
