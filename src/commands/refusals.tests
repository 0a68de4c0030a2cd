// The command lines that are refused, and those at the edge that aren't.
import server/scenarios
import ../main { is_accepted, refusal_from, report_from, tiny }

with scenarios

test "options that conflict are refused" {
  expect refusal_from("run --quorum 10") == "--quorum has to be more than half of --sample"
}

test "a conflict is reported before too many messages or a second restart" {
  expect refusal_from("explain --quorum 10 --timeout 1us --restart 1s --restart 2s")
    == "--quorum has to be more than half of --sample"
}

test "explain refuses what run does, in the same words" {
  options = each("--quorum 10", "--nodes 100001", "--liars 300", "--runs 5", "--timeout 0s")
  expect refusal_from("explain {options}") == refusal_from("run {options}")
}

test "a command doesn't take another's options" {
  expect refusal_from("run --runs 5") == "unknown option --runs"

  command = each("run", "study")
  expect refusal_from("{command} --every 1s") == "unknown option --every"
  expect refusal_from("{command} --follow 0") == "unknown option --follow"
}

test "a bad value of --vary is refused" {
  expect refusal_from("study {tiny} --vary loss=0,101")
    == "--loss: has to be a percentage, from 0 to 100"
}

test "the seed can't be varied" {
  expect refusal_from("study --vary seed=1,2")
    .starts_with("--vary has to name one of run's options")
}

test "a study only uses seeds that can be run again" {
  expect report_from("study {tiny} --seed {1 << 56} --runs 1").starts_with("1 run, from seed")
  expect refusal_from("study {tiny} --seed {1 << 56} --runs 2")
    == "--seed is too large to leave a seed for each of --runs"
}

test "too many nodes are refused, even when they're varied" {
  command = each(
    "run --nodes 100001",
    "study --nodes 100001 --runs 1",
    "study --runs 1 --vary nodes=50,100001",
    "run --nodes 99999999999",
    "run --nodes {Int.max_value()}",
  )
  expect refusal_from(command) == "--nodes must be 1 to 100000"
}

test "a study is refused if any of its cases is too large" {
  options = each(
    "--runs 100001",
    "--runs 10000 --vary nodes=50,3001",
    "--runs 10000 --vary nodes=3001,50",
    "--nodes 100000 --runs 301",
    "--runs 99999999999",
    "--runs {Int.max_value()} --seed 2",
  )
  expect refusal_from("study {options}")
    == "a case's --nodes times --runs can be 30,000,000 at most, so split the study by --seed"
}

test "a study's size goes by the nodes of its cases, and not by a --nodes that they override" {
  printed = report_from("study --nodes 100000 --sample 1 --streak 1 --runs 301 --vary nodes=2")
  expect printed.starts_with("301 runs, from seed 1.\n")
}

test "options that would run out of memory aren't accepted" {
  command = each("run", "explain", "study")
  options = each(
    "--nodes 20000 --sample 19999 --time-limit 1ms",
    "--nodes 3000 --sample 2999 --liars 300 --tactic stuff --streak 1",
    "--timeout 1us",
  )
  expect not is_accepted("{command} {options}")
}

test "a run that's too large is refused, with the limit and what to change" {
  command = each(
    "run --nodes 20000 --sample 19999 --time-limit 1ms",
    "explain --timeout 1us",
    "study --nodes 1000 --tactic stuff --sample 100 --quorum 100 --vary liars=990,991",
    "study --vary timeout=1us,250ms",
  )
  expect refusal_from(command)
    == "a run could have over 10,000,000 messages on their way at once, "
      + "so lower --sample or --nodes, or raise --timeout"
}

test "the limit on messages goes by a study's cases, and not by an option that they override" {
  expect is_accepted("study --timeout 1us --vary timeout=250ms,1s")
}

test "a step that's too short is refused" {
  (options, reason) = each(
    ("--every 999us --time-limit 1s", ": has to be at least 1ms"),
    ("--every 0s --time-limit 1s", ": has to be at least 1ms"),
    ("--every 2ms", " can't be less than a ten-thousandth of --time-limit"),
    ("--every 3ms --time-limit 30000001us", " can't be less than a ten-thousandth of --time-limit"),
  )
  expect refusal_from("explain {options}") == "--every{reason}"
}

test "a list that can't be followed is refused" {
  (options, reason) = each(
    ("--liars 15 --follow 280-285", "names a liar"),
    ("--follow 0,300", "names a node that doesn't exist"),
    ("--follow 0-{1 << 56}", "names a node that doesn't exist"),
    ("--nodes 2000 --follow 0-999,1500", "can name 1,000 different nodes at most"),
    ("--follow 5-3", "has to be ids of nodes"),
    ("--follow ''", "has to be ids of nodes"),
    ("--follow 1,,2", "has to be ids of nodes"),
  )
  expect refusal_from("explain {options}").starts_with("--follow {reason}")
}

test "a restart time that's zero or malformed is refused by name" {
  start =
    each("run --restart ", "study --restart ", "explain --restart ", "study --vary restart=1s,")
  time = each("0s", "-1s", "5", "soon")
  expect refusal_from("{start}{time}").starts_with("--restart")
}

// The next test draws its command lines, so it isn't sure to try this one.
test "a second restart is refused, in either spelling" {
  expect refusal_from("run --restart 1s --restart=2s") == "--restart can only be given once"
}

// In the tiny network, each restart time and each streak here gives a different report.
type Amount = Int where 1 <= it <= 3
data Typed { is_restart: Bool, amount: Amount, is_joined: Bool }
type Typing = List<Typed> where it.size <= 5

fn spelled(typed: Typed) -> Text {
  gap = if typed.is_joined { "=" } else { " " }
  if typed.is_restart { "--restart{gap}{typed.amount}ms" } else { "--streak{gap}{typed.amount}" }
}

test "a restart happens or is refused, and another option takes its last value" (typing: Typing) {
  command = "{each("run", "explain", "study --runs 2", "study --runs 2 --vary restart=5ms")} {tiny}"
  restarts = typing.filter(typed => typed.is_restart)
  streak = typing.last_where(typed => not typed.is_restart)?.amount else 2
  typed_line = "{command} {typing.map(spelled).join(" ")}"
  if restarts.size > 1 {
    expect refusal_from(typed_line) == "--restart can only be given once"
  } else {
    var plain = "{command} --streak {streak}"
    if restarts is [only] and not command.contains("--vary") {
      plain.add(" --restart {only.amount}ms")
    }

    expect report_from(typed_line) == report_from(plain)
  }
}

// The time limit is long enough for a warning, which refusal_from doesn't allow.
test "a refusal never has a warning" {
  command = each(
    "run --timeout 1us",
    "run --restart 1s --restart 2s",
    "explain --every 1ms",
    "explain --follow 300",
    "study --runs 100001",
    "study --seed {1 << 56}",
    "study --vary liars=0,300",
    "study --vary timeout=1ms,1us",
  )
  expect not refusal_from("{command} --time-limit 1000h").contains("warning")
}
