pub fn options_from(line: Str) -> Options { cli.parse<Options>("snowball", line.words().list()) }

test "each option reaches its own part of the setup" {
  options = options_from(
    "--nodes 50 --liars 7 --tactic balance --start 3:0:1 --sample 9 --quorum 8 --streak 4 "
      + "--timeout 1s --loss 2.5 --duplication 6 --min-delay 3ms --max-delay 5ms --time-limit 1m "
      + "--restart 2s"
  )
  expect options.setup() == Setup {
    node_count: 50,
    liar_count: 7,
    tactic: :balance,
    shares: [3, 0, 1],
    rules: Rules { sample_size: 9, quorum: 8, streak_to_decide: 4 },
    conditions: Conditions { loss: 2.5, duplication: 6.0, min_delay: 3ms, max_delay: 5ms },
    poll_timeout: 1s,
    time_limit: 1m,
    restart_time: 2s,
  }
}

test "the defaults are those that README.md gives" {
  expect options_from("") == options_from(
    "--nodes 300 --liars 0 --tactic flatter --start 1:1 --sample 20 --streak 10 --timeout 250ms "
      + "--loss 0 --duplication 0 --min-delay 10ms --max-delay 100ms --time-limit 30s --seed 1"
  )
}

fn default_quorum(sample: Int) -> Int { options_from("--sample {sample}").setup().rules.quorum }

test default_quorum {
  1  => 1
  2  => 2
  3  => 2
  20 => 14
}

fn conflict_in(line: Str) -> Conflict? {
  options = options_from(line)
  _ = options.setup() catch conflict { return conflict }
  none
}

test conflict_in {
  "--liars 299"       => none
  "--liars 300"       => :no_honest_node
  "--nodes 100000"    => none
  "--nodes 21"        => none
  "--nodes 20"        => :sample_too_large
  "--quorum 10"       => :quorum_too_small
  "--quorum 11"       => none
  "--quorum 20"       => none
  "--quorum 21"       => :quorum_too_large
  "--min-delay 100ms" => none
  "--min-delay 101ms" => :delays_out_of_order
}

test "a value that's out of range is refused" {
  line = each(
    "--sample 0",
    "--streak 0",
    "--liars -1",
    "--loss 101",
    "--loss nan",
    "--duplication -1",
    "--timeout 0s",
    "--min-delay 0s",
    "--time-limit 1152921504606846976us",
    "--start 1",
    "--start 0:0",
    "--start 1:-1",
    "--start 1:",
  )
  expect options_from(line) fails cli.Error { .. }
}

fn is_small_enough(node_count: NodeCount, runs: RunCount) -> Bool {
  Plan { runs }.check_size(node_count) catch _ { return false }
  true
}

test is_small_enough {
  300, 100_000 => true
  300, 100_001 => false
  100_000, 300 => true
  100_000, 301 => false
  3001, 9996   => true
  3001, 9997   => false
}
