// These tests run the real main on a simulated machine.
import random
import server/scenarios { CommandResult, run_command }
import ./wording { id_ranges }

with scenarios

// Runs the real main on a simulated machine, with these arguments.
pub fn snowball(arguments: Str) -> CommandResult {
  var finished: CommandResult? = none
  scenarios.run(main, autostart: false, () => { finished = run_command(arguments) })
  finished else panic("the scene runs to its end")
}

// What a command prints. It has to succeed, with no warning.
pub fn report_from(arguments: Str) -> Text {
  finished = snowball(arguments)
  expect finished.exit_code == 0 and finished.stderr == ""
  finished.stdout
}

// Why a command is refused. It has to exit with 2, and print nothing but that one line.
pub fn refusal_from(arguments: Str) -> Text {
  finished = snowball(arguments)
  reason = finished.stderr.trim_prefix("snowball: ").trim_suffix(" (see --help)\n")
  expect finished == CommandResult { exit_code: 2, stderr: "snowball: {reason} (see --help)\n" }
  expect reason.lines().size == 1
  reason
}

// This starts no run, so it's safe to try on options that would use up the machine.
pub fn is_accepted(line: Str) -> Bool {
  words = line.words().list()
  command = cli.parse<Command>("snowball", words) catch e { panic("{e}") }
  _ = job_for(command, words.map(word => "{word}")) catch _ { return false }
  true
}

// The cells under one heading of a study's table, from top to bottom.
pub fn column(report: Str, heading: Str) -> List<Text> {
  table_lines = report.split_text("\n\n").list()[1].lines()
  at = table_lines[0].words().list().find(heading) else panic("there's no such column")
  table_lines[1..].map(line => "{line.words().list()[at]}")
}

// Four nodes each poll the other three, twice, and each poll takes 20ms.
pub const tiny = "--nodes 4 --sample 3 --quorum 3 --streak 2 --start 0:1 --max-delay 10ms"

test "run prints its report" {
  expect report_from("run {tiny} --seed 7") == """
    Seed 7: 4 honest nodes and 0 liars. Sample 3, quorum 3, streak 2.

    AGREED: every honest node decided the same proposal.

    proposal  started  decided
    A               0        0
    B               4        4

    Decisions: first 0.0400s, median 0.0400s, 90% 0.0400s, last 0.0400s
    Polls:     8 started, 2.0 per honest node
    Messages:  48 sent, 0 lost, 0 duplicated
    Answers:   24 counted, 0 too late, 0 repeated

    """
}

test "a stall is a finding, and not an error" {
  stalled = snowball("run {tiny} --liars 1 --tactic silent --time-limit 1s")
  expect stalled.exit_code == 0
  expect stalled.stdout.contains("undecided: 0-2\n")
    and stalled.stdout.contains("Decisions: none\n")
}

test "study prints its report" {
  expect report_from("study {tiny} --seed 7 --runs 3") == """
    3 runs, from seed 7.

    agreed  stalled  disagreed  misled  undecided  mistaken   median      90%     last
         3        0          0       0      0.00%     0.00%  0.0400s  0.0400s  0.0400s

    Disagreements: none

    Stalls: none

    Misled: none

    """
}

test "study compares the values of --vary" {
  compared = snowball("study {tiny} --runs 2 --time-limit 1s --vary loss=0,100")
  expect compared.stdout.ends_with("Stalls:\n  --loss 100 --seed 1-2\n\nMisled: none\n")
}

// One honest node starts with each proposal, and decides the first answer that it hears.
const fickle = "--nodes 4 --liars 2 --sample 1 --streak 1"

test "a long study lists just the seeds that disagree when they're run alone" {
  var expected = ""
  for seed in 5..105 {
    if report_from("run {fickle} --seed {seed}").contains("DISAGREED") {
      expected.add("  --seed {seed}: 1 decided A, 1 decided B\n")
    }
  }

  count = expected.lines().size
  expect 40 < count < 100

  printed = report_from("study {fickle} --seed 5 --runs 100")
  expect printed.ends_with("Disagreements:\n{expected}\nStalls: none\n")
  expect printed.lines()[3].words().list()[..3].join(" ") == "{100 - count} 0 {count}"
}

test "the help gives the defaults" {
  expect report_from("study --help").contains("(1:1 by default)")
}

// Everyone decides after two round trips, which here take 40us.
test "a fast network's decision times aren't rounded away" {
  fast = "--nodes 4 --sample 3 --streak 2 --start 0:1 --min-delay 10us --max-delay 10us"
  expect report_from("run {fast}").contains("first 0.000040s, median 0.000040s")
  expect report_from("study {fast} --runs 1").contains("0.000040s  0.000040s  0.000040s")
}

// The words of a report that are times, in microseconds.
fn times_in(report: Str) -> List<F64> {
  report.replace(",", "")
    .words()
    .filter_map(word => { 1_000_000.0 * (try (try word.strip_suffix("s")).to_float()) })
}

type Digits = Int where 1 <= it <= 999

// The nodes already agree and every delay is the same, so each decides after one round trip.
test "every time that's printed is within 0.5% of the truth, at any speed" (digits: Digits) {
  delay = digits * each(1, 7, 101, 10_007, 1_000_003)
  options = "--nodes 2 --sample 1 --streak 1 --start 1:0 --timeout 1h --time-limit 1h "
    + "--min-delay {delay}us --max-delay {delay}us"
  times = times_in(snowball("run {options}").stdout)
    + times_in(snowball("study {options} --runs 2").stdout)
  truth = F64(2 * delay)
  expect times.size == 4 + 3
  for time in times { expect (time - truth).abs() <= 0.005 * truth }
}

// Every honest node starts with A, and only liars bring in B.
const besieged = "--start 1:0 --tactic stubborn --sample 5 --quorum 3 --streak 3"

test "the nodes that liars win over are mistaken, and not those that held out" {
  printed = report_from("study {besieged} --runs 2 --vary liars=0,100,135")
  expect column(printed, "mistaken") == ["0.00%", "74.00%", "97.88%"]

  all_won_over = report_from("study --start 1:0 --liars 150 --tactic stubborn --runs 1")
  expect column(all_won_over, "mistaken") == ["100.00%"]
}

// A small network, in which a share is often zero or rounds down to no node, and runs often stall.
fn drawn_options(seed: u32) -> Text {
  var rng = random.new(seed)
  nodes = rng.between(4, 12)
  shares = List.filled_by(rng.between(1, 3), _ => ["0", "1", "9"][rng.below(3)])
  "--nodes {nodes} --liars {rng.below(nodes)} --start 1:{shares.join(":")} "
    + "--tactic {["random", "stubborn", "balance", "flatter"][rng.below(4)]} "
    + "--sample {rng.between(1, 3)} --streak {rng.between(1, 2)} --time-limit 400ms"
}

data Tally { proposal: Text, started: Int, decided: Int }

// The proposals' rows in a run's table.
fn tallies(report: Str) -> List<Tally> {
  report.split_text("\n\n").list()[2].lines().filter_map(line => {
    [proposal, started, decided] = line.words().list() else return none
    Tally { proposal, started: try started.to_int(), decided: try decided.to_int() }
  })
}

test "a study's mistaken share is what the tables of its runs add up to" (seed: u32) {
  options = drawn_options(seed)
  var honest = 0, mistaken = 0
  for run_seed in 1..=3 {
    rows = tallies(report_from("run {options} --seed {run_seed}"))
    right = rows.filter(row => row.started > 0).map(row => row.decided).max() else 0
    honest += rows.sum(row => row.started)
    mistaken += rows.sum(row => row.decided) - right
  }

  expect column(report_from("study {options} --runs 3"), "mistaken")
    == ["{(100.0 * F64(mistaken) / F64(honest)).to_fixed(2)}%"]
}

// A's share rounds down to no node.
test "a run can agree and be misled" {
  options = "--nodes 12 --liars 7 --sample 11 --quorum 7 --tactic balance --start 1:999 "
    + "--streak 1 --min-delay 10ms --max-delay 10ms"
  expect report_from("run {options}") == """
    Seed 1: 5 honest nodes and 7 liars (balance). Sample 11, quorum 7, streak 1.

    AGREED: every honest node decided the same proposal.
    MISLED: honest nodes decided a proposal that no honest node started with.
      decided A: 0-4

    proposal  started  decided
    A               0        5
    B               5        0

    Decisions: first 0.0200s, median 0.0200s, 90% 0.0200s, last 0.0200s
    Polls:     5 started, 1.0 per honest node
    Messages:  110 sent, 0 lost, 0 duplicated
    Answers:   55 counted, 0 too late, 0 repeated

    """
}

test "a misled run's verdict ends with the liars' proposals, in order" {
  options = "--nodes 20 --liars 12 --sample 3 --quorum 2 --tactic random --start 1:0:0 "
    + "--streak 2 --time-limit 400ms --seed 16"
  expect report_from("run {options}") == """
    Seed 16: 8 honest nodes and 12 liars (random). Sample 3, quorum 2, streak 2.

    DISAGREED: honest nodes decided different proposals.
      decided A: 3
      decided B: 2
      decided C: 1
    STALLED: not every honest node decided within the time limit.
      undecided: 0, 4-7
    MISLED: honest nodes decided a proposal that no honest node started with.
      decided B: 2
      decided C: 1

    proposal  started  decided
    A               8        1
    B               0        1
    C               0        1
    none                     5

    Decisions: first 0.171s, median 0.217s, 90% 0.350s, last 0.384s
    Polls:     23 started, 2.9 per honest node
    Messages:  132 sent, 0 lost, 0 duplicated
    Answers:   51 counted, 6 too late, 0 repeated

    """
}

test "a study counts and lists its misled runs" {
  options = "{besieged} --runs 2 --vary liars=0,100,135"
  expect report_from("study {options}") == """
    2 runs of each case, from seed 1.

    liars  agreed  stalled  disagreed  misled  undecided  mistaken  median     90%    last
        0       2        0          0       0      0.00%     0.00%  0.334s  0.379s  0.439s
      100       0        0          2       2      0.00%    74.00%  0.733s  1.288s  1.736s
      135       0        0          2       2      0.00%    97.88%  0.509s  0.731s  0.971s

    Disagreements:
      --liars 100 --seed 1: 61 decided A, 139 decided B
      --liars 100 --seed 2: 43 decided A, 157 decided B
      --liars 135 --seed 1: 5 decided A, 160 decided B
      --liars 135 --seed 2: 2 decided A, 163 decided B

    Stalls: none

    Misled:
      --liars 100 --seed 1-2
      --liars 135 --seed 1-2

    """
}

test "liars who win everyone over only mislead if no honest node started with them" {
  options = "--liars 150 --tactic stubborn --runs 3 --vary start=1:0,99:1"
  expect report_from("study {options}") == """
    3 runs of each case, from seed 1.

    start  agreed  stalled  disagreed  misled  undecided  mistaken  median     90%    last
      1:0       3        0          0       3      0.00%   100.00%  2.007s  2.159s  2.313s
     99:1       3        0          0       0      0.00%     0.00%  1.962s  2.096s  2.266s

    Disagreements: none

    Stalls: none

    Misled:
      --start 1:0 --seed 1-3

    """
}

test "the largest camp is mistaken if only liars brought in its proposal" {
  options = "--nodes 30 --liars 9 --sample 3 --quorum 2 --streak 2 --tactic stubborn --runs 3 "
    + "--vary start=1:1:0,1:1:1"
  expect report_from("study {options}") == """
    3 runs of each case, from seed 1.

    start  agreed  stalled  disagreed  misled  undecided  mistaken  median     90%    last
    1:1:0       0        0          3       3      0.00%    63.49%  0.497s  0.897s  1.406s
    1:1:1       2        0          1       0      0.00%     1.59%  0.307s  0.512s  0.691s

    Disagreements:
      --start 1:1:0 --seed 1: 2 decided A, 7 decided B, 12 decided C
      --start 1:1:0 --seed 2: 10 decided B, 11 decided C
      --start 1:1:0 --seed 3: 6 decided B, 15 decided C
      --start 1:1:1 --seed 3: 1 decided B, 20 decided C

    Stalls: none

    Misled:
      --start 1:1:0 --seed 1-3

    """
}

test "a study that could have been misled says that it wasn't" {
  options = "--nodes 30 --sample 5 --start 1:0 --tactic silent --time-limit 2s --runs 2 "
    + "--vary liars=0,20"
  expect report_from("study {options}") == """
    2 runs of each case, from seed 1.

    liars  agreed  stalled  disagreed  misled  undecided  mistaken  median     90%    last
        0       2        0          0       0      0.00%     0.00%  1.296s  1.370s  1.463s
       20       0        2          0       0    100.00%     0.00%       -       -       -

    Disagreements: none

    Stalls:
      --liars 20 --seed 1-2

    Misled: none

    """
}

// With 4 nodes, A's share of 1:4 rounds down to none.
test "one case with a proposal that nobody starts with is enough for the column" {
  (nodes, is_shown) = each(("5,6", false), ("4,5", true), ("5,4", true))
  printed = report_from("study --sample 3 --start 1:4 --runs 1 --vary nodes={nodes}")
  expect printed.contains("  misled  ") == is_shown
  expect printed.ends_with("\nMisled: none\n") == is_shown
}

test "run and study report just the runs that the tables show were misled" (seed: u32) {
  options = drawn_options(seed)
  var misled_seeds = List<Int>(), has_unstarted = false
  for run_seed in 1..=3 {
    report = report_from("run {options} --seed {run_seed}")
    unstarted = tallies(report).filter(row => row.started == 0)
    has_unstarted = not unstarted.is_empty()
    expected = unstarted.filter(row => row.decided > 0).map(row => "  decided {row.proposal}")
    if not expected.is_empty() { misled_seeds.push(run_seed) }

    finding = report.split_text("\n\n").list()[1].cut_text("MISLED").1
    expect (finding is none) == expected.is_empty()
    if finding is some(text) {
      expect text.lines()[1..].map(line => "{line.cut(':').0}") == expected
    }
  }

  printed = report_from("study {options} --runs 3")
  if has_unstarted {
    listed = if misled_seeds.is_empty() { " none" } else { "\n  --seed {id_ranges(misled_seeds)}" }

    expect printed.ends_with("\n\nMisled:{listed}\n")
    expect column(printed, "misled") == ["{misled_seeds.size}"]
  } else {
    expect not printed.lower_ascii().contains("misled")
  }
}

test "each command's help has --restart" {
  command = each("run", "study", "explain")
  expect report_from("{command} --help").contains("--restart TIME")
}

const warning =
  "warning: if a run stalls, it could take minutes or more. Lower --time-limit to shorten it.\n"

test "a run that could stall for minutes has a warning, and the same report" {
  stdout = """
    Seed 1: 300 honest nodes and 0 liars. Sample 20, quorum 14, streak 10.

    AGREED: every honest node decided the same proposal.

    proposal  started  decided
    A             150        0
    B             150      300

    Decisions: first 0.0107s, median 0.0131s, 90% 0.0139s, last 0.0149s
    Polls:     5049 started, 16.8 per honest node
    Messages:  201960 sent, 0 lost, 0 duplicated
    Answers:   84908 counted, 16066 too late, 0 repeated

    """
  expect snowball("run --min-delay 100us --max-delay 500us")
    == CommandResult { stdout, stderr: warning }
}

// The tiny network's round is 12, and its polls take 20ms, so 50,000s is just short enough.
test "each command warns once if any of its runs could stall for long" {
  (command, is_warned) = each(
    ("run --time-limit 50000s", false),
    ("run --time-limit 50001s", true),
    ("explain --time-limit 50000s", false),
    ("explain --time-limit 50001s", true),
    ("study --time-limit 50000s", false),
    ("study --time-limit 50001s", true),
    ("study --vary time-limit=1s,50001s", true),
    ("study --vary time-limit=50001s,50002s,1s", true),
    ("study --time-limit 50001s --vary time-limit=1s,50000s", false),
  )
  printed = snowball("{command} {tiny}")
  expect printed.exit_code == 0 and printed.stderr == if is_warned { warning } else { "" }
}

test "a run that's just at the limit on messages goes ahead, with a warning" {
  options =
    "--nodes 1000 --liars 990 --tactic stuff --sample 100 --quorum 100 --streak 1 " + "--start 0:1"
  stdout = """
    Seed 1: 10 honest nodes and 990 liars (stuff). Sample 100, quorum 100, streak 1.

    AGREED: every honest node decided the same proposal.

    proposal  started  decided
    A               0        0
    B              10       10

    Decisions: first 0.109s, median 0.110s, 90% 0.133s, last 0.176s
    Polls:     10 started, 1.0 per honest node
    Messages:  101100 sent, 0 lost, 0 duplicated
    Answers:   1000 counted, 41144 too late, 54044 repeated

    """
  expect snowball("run {options}") == CommandResult { stdout, stderr: warning }
}
