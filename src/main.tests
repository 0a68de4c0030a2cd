// These tests run the real main on a simulated machine.
import server/scenarios { CommandResult, run_command }

with scenarios

// Runs the real main on a simulated machine, with these arguments.
pub fn snowball(arguments: Str) -> CommandResult {
  var finished: CommandResult? = none
  scenarios.run(main, autostart: false, () => { finished = run_command(arguments) })
  finished else panic("the scene runs to its end")
}

// What a command prints. It has to succeed, with no warning.
pub fn report_from(arguments: Str) -> Text {
  finished = snowball(arguments)
  expect finished.exit_code == 0 and finished.stderr == ""
  finished.stdout
}

// Why a command is refused. It has to exit with 2, and print nothing but that one line.
pub fn refusal_from(arguments: Str) -> Text {
  finished = snowball(arguments)
  reason = finished.stderr.trim_prefix("snowball: ").trim_suffix(" (see --help)\n")
  expect finished == CommandResult { exit_code: 2, stderr: "snowball: {reason} (see --help)\n" }
  expect reason.lines().size == 1
  reason
}

// This starts no run, so it's safe to try on options that would use up the machine.
pub fn is_accepted(line: Str) -> Bool {
  words = line.words().list()
  command = cli.parse<Command>("snowball", words) catch e { panic("{e}") }
  _ = job_for(command, words.map(word => "{word}")) catch _ { return false }
  true
}

// The cells under one heading of a study's table, from top to bottom.
pub fn column(report: Str, heading: Str) -> List<Text> {
  table_lines = report.split_text("\n\n").list()[1].lines()
  at = table_lines[0].words().list().find(heading) else panic("there's no such column")
  table_lines[1..].map(line => "{line.words().list()[at]}")
}

// Four nodes each poll the other three, twice, and each poll takes 20ms.
pub const tiny = "--nodes 4 --sample 3 --quorum 3 --streak 2 --start 0:1 --max-delay 10ms"

test "run prints its report" {
  expect report_from("run {tiny} --seed 7") == """
    Seed 7: 4 honest nodes and 0 liars. Sample 3, quorum 3, streak 2.

    AGREED: every honest node decided the same proposal.

    proposal  started  decided
    A               0        0
    B               4        4

    Decisions: first 0.0400s, median 0.0400s, 90% 0.0400s, last 0.0400s
    Polls:     8 started, 2.0 per honest node
    Messages:  48 sent, 0 lost, 0 duplicated
    Answers:   24 counted, 0 too late, 0 repeated

    """
}

test "a stall is a finding, and not an error" {
  stalled = snowball("run {tiny} --liars 1 --tactic silent --time-limit 1s")
  expect stalled.exit_code == 0
  expect stalled.stdout.contains("undecided: 0-2\n")
    and stalled.stdout.contains("Decisions: none\n")
}

test "study prints its report" {
  expect report_from("study {tiny} --seed 7 --runs 3") == """
    3 runs, from seed 7.

    agreed  stalled  disagreed  misled  undecided  mistaken   median      90%     last
         3        0          0       0      0.00%     0.00%  0.0400s  0.0400s  0.0400s

    Disagreements: none

    Stalls: none

    Misled: none

    """
}

test "study compares the values of --vary" {
  compared = snowball("study {tiny} --runs 2 --time-limit 1s --vary loss=0,100")
  expect compared.stdout.ends_with("Stalls:\n  --loss 100 --seed 1-2\n\nMisled: none\n")
}

// One honest node starts with each proposal, and decides the first answer that it hears.
const fickle = "--nodes 4 --liars 2 --sample 1 --streak 1"

test "a long study lists just the seeds that disagree when they're run alone" {
  var expected = ""
  for seed in 5..105 {
    if report_from("run {fickle} --seed {seed}").contains("DISAGREED") {
      expected.add("  --seed {seed}: 1 decided A, 1 decided B\n")
    }
  }

  count = expected.lines().size
  expect 40 < count < 100

  printed = report_from("study {fickle} --seed 5 --runs 100")
  expect printed.ends_with("Disagreements:\n{expected}\nStalls: none\n")
  expect printed.lines()[3].words().list()[..3].join(" ") == "{100 - count} 0 {count}"
}

test "the help gives the defaults" {
  expect report_from("study --help").contains("(1:1 by default)")
}

// Everyone decides after two round trips, which here take 40us.
test "a fast network's decision times aren't rounded away" {
  fast = "--nodes 4 --sample 3 --streak 2 --start 0:1 --min-delay 10us --max-delay 10us"
  expect report_from("run {fast}").contains("first 0.000040s, median 0.000040s")
  expect report_from("study {fast} --runs 1").contains("0.000040s  0.000040s  0.000040s")
}

// The words of a report that are times, in microseconds.
fn times_in(report: Str) -> List<F64> {
  report.replace(",", "")
    .words()
    .filter_map(word => { 1_000_000.0 * (try (try word.strip_suffix("s")).to_float()) })
}

type Digits = Int where 1 <= it <= 999

// The nodes already agree and every delay is the same, so each decides after one round trip.
test "every time that's printed is within 0.5% of the truth, at any speed" (digits: Digits) {
  delay = digits * each(1, 7, 101, 10_007, 1_000_003)
  options = "--nodes 2 --sample 1 --streak 1 --start 1:0 --timeout 1h --time-limit 1h "
    + "--min-delay {delay}us --max-delay {delay}us"
  times = times_in(snowball("run {options}").stdout)
    + times_in(snowball("study {options} --runs 2").stdout)
  truth = F64(2 * delay)
  expect times.size == 4 + 3
  for time in times { expect (time - truth).abs() <= 0.005 * truth }
}

test "each command's help has --restart" {
  command = each("run", "study", "explain")
  expect report_from("{command} --help").contains("--restart TIME")
}

const warning =
  "warning: if a run stalls, it could take minutes or more. Lower --time-limit to shorten it.\n"

test "a run that could stall for minutes has a warning, and the same report" {
  stdout = """
    Seed 1: 300 honest nodes and 0 liars. Sample 20, quorum 14, streak 10.

    AGREED: every honest node decided the same proposal.

    proposal  started  decided
    A             150        0
    B             150      300

    Decisions: first 0.0107s, median 0.0131s, 90% 0.0139s, last 0.0149s
    Polls:     5049 started, 16.8 per honest node
    Messages:  201960 sent, 0 lost, 0 duplicated
    Answers:   84908 counted, 16066 too late, 0 repeated

    """
  expect snowball("run --min-delay 100us --max-delay 500us")
    == CommandResult { stdout, stderr: warning }
}

// The tiny network's round is 12, and its polls take 20ms, so 50,000s is just short enough.
test "each command warns once if any of its runs could stall for long" {
  (command, is_warned) = each(
    ("run --time-limit 50000s", false),
    ("run --time-limit 50001s", true),
    ("explain --time-limit 50000s", false),
    ("explain --time-limit 50001s", true),
    ("study --time-limit 50000s", false),
    ("study --time-limit 50001s", true),
    ("study --vary time-limit=1s,50001s", true),
    ("study --vary time-limit=50001s,50002s,1s", true),
    ("study --time-limit 50001s --vary time-limit=1s,50000s", false),
  )
  printed = snowball("{command} {tiny}")
  expect printed.exit_code == 0 and printed.stderr == if is_warned { warning } else { "" }
}

test "a run that's just at the limit on messages goes ahead, with a warning" {
  options =
    "--nodes 1000 --liars 990 --tactic stuff --sample 100 --quorum 100 --streak 1 " + "--start 0:1"
  stdout = """
    Seed 1: 10 honest nodes and 990 liars (stuff). Sample 100, quorum 100, streak 1.

    AGREED: every honest node decided the same proposal.

    proposal  started  decided
    A               0        0
    B              10       10

    Decisions: first 0.109s, median 0.110s, 90% 0.133s, last 0.176s
    Polls:     10 started, 1.0 per honest node
    Messages:  101100 sent, 0 lost, 0 duplicated
    Answers:   1000 counted, 41144 too late, 54044 repeated

    """
  expect snowball("run {options}") == CommandResult { stdout, stderr: warning }
}
