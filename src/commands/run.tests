// What `run` prints, and the times that it and `study` give.
import server/scenarios
import ../main { report_from, snowball, tiny }

with scenarios

test "run prints its report" {
  expect report_from("run {tiny} --seed 7") == """
    Seed 7: 4 honest nodes and 0 liars. Sample 3, quorum 3, streak 2.

    AGREED: every honest node decided the same proposal.

    proposal  started  decided
    A               0        0
    B               4        4

    Decisions: first 0.0400s, median 0.0400s, 90% 0.0400s, last 0.0400s
    Polls:     8 started, 2.0 per honest node
    Messages:  48 sent, 0 lost, 0 duplicated
    Answers:   24 counted, 0 too late, 0 repeated

    """
}

test "a stall is a finding, and not an error" {
  stalled = snowball("run {tiny} --liars 1 --tactic silent --time-limit 1s")
  expect stalled.exit_code == 0
  expect stalled.stdout.contains("undecided: 0-2\n")
    and stalled.stdout.contains("Decisions: none\n")
}

// Everyone decides after two round trips, which here take 40us.
test "a fast network's decision times aren't rounded away" {
  fast = "--nodes 4 --sample 3 --streak 2 --start 0:1 --min-delay 10us --max-delay 10us"
  expect report_from("run {fast}").contains("first 0.000040s, median 0.000040s")
  expect report_from("study {fast} --runs 1").contains("0.000040s  0.000040s  0.000040s")
}

// The words of a report that are times, in microseconds.
fn times_in(report: Str) -> List<F64> {
  report.replace(",", "")
    .words()
    .filter_map(word => { 1_000_000.0 * (try (try word.strip_suffix("s")).to_float()) })
}

type Digits = Int where 1 <= it <= 999

// The nodes already agree and every delay is the same, so each decides after one round trip.
test "every time that's printed is within 0.5% of the truth, at any speed" (digits: Digits) {
  delay = digits * each(1, 7, 101, 10_007, 1_000_003)
  options = "--nodes 2 --sample 1 --streak 1 --start 1:0 --timeout 1h --time-limit 1h "
    + "--min-delay {delay}us --max-delay {delay}us"
  times = times_in(snowball("run {options}").stdout)
    + times_in(snowball("study {options} --runs 2").stdout)
  truth = F64(2 * delay)
  expect times.size == 4 + 3
  for time in times { expect (time - truth).abs() <= 0.005 * truth }
}

test "a repeated option takes its last value, and rounding favors the last proposal" {
  options = "--nodes 150 --start 1:1 --start 1000:1 --streak=9 --streak 2"
  expect report_from("run {options}") == """
    Seed 1: 150 honest nodes and 0 liars. Sample 20, quorum 14, streak 2.

    AGREED: every honest node decided the same proposal.

    proposal  started  decided
    A             149      150
    B               1        0

    Decisions: first 0.217s, median 0.258s, 90% 0.278s, last 0.309s
    Polls:     300 started, 2.0 per honest node
    Messages:  12000 sent, 0 lost, 0 duplicated
    Answers:   4218 counted, 1669 too late, 0 repeated

    """
}

test "the proposal after Z is AA" {
  options = "--nodes 11 --sample 3 --streak 2 --min-delay 10us --max-delay 90us --time-limit 1s "
    + "--start 1:0:0:0:0:0:0:0:0:0:0:0:0:0:0:0:0:0:0:0:0:0:0:0:0:0:4"
  expect report_from("run {options}") == """
    Seed 1: 11 honest nodes and 0 liars. Sample 3, quorum 2, streak 2.

    AGREED: every honest node decided the same proposal.

    proposal  started  decided
    A               2        0
    B               0        0
    C               0        0
    D               0        0
    E               0        0
    F               0        0
    G               0        0
    H               0        0
    I               0        0
    J               0        0
    K               0        0
    L               0        0
    M               0        0
    N               0        0
    O               0        0
    P               0        0
    Q               0        0
    R               0        0
    S               0        0
    T               0        0
    U               0        0
    V               0        0
    W               0        0
    X               0        0
    Y               0        0
    Z               0        0
    AA              9       11

    Decisions: first 0.000144s, median 0.000202s, 90% 0.000231s, last 0.000234s
    Polls:     22 started, 2.0 per honest node
    Messages:  132 sent, 0 lost, 0 duplicated
    Answers:   45 counted, 16 too late, 0 repeated

    """
}
